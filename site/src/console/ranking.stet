// What the console believes about a freelancer. Each belief is worked out from a Record alone.
import ../market/invitation { Percent, Reply }
import ../market/record { Record }

// Until somebody has this many reviews, their quality counts as unknown.
pub const reviews_to_be_known = 3

// A belief starts from a guess that weighs as much as two observations, so that one lucky review
// or one missed invitation doesn't settle it.
const guess_weight = 2
const guessed_chance = 40
const guessed_rating = 350

pub fn is_newcomer(record: Record) -> Bool { record.reviews < reviews_to_be_known }

// How likely an invitation is to bring a proposal.
pub fn reply_chance(record: Record) -> Percent {
  // Nobody is ever written off, or counted on for certain.
  claim 0 < result < 100

  proposals = record.recent_replies.count(reply => reply == :proposal)
  (100 * proposals + guess_weight * guessed_chance) / (record.recent_replies.size + guess_weight)
}

// In hundredths of a star.
pub fn rating(record: Record) -> Int {
  claim 100 <= result <= 500

  (100 * record.stars + guess_weight * guessed_rating) / (record.reviews + guess_weight)
}

// Most ratings lie within 200 points of each other, so the chance is doubled to count for as much.
pub fn score(record: Record, reply_weight: Percent) -> Int {
  (100 - reply_weight) * rating(record) + reply_weight * 2 * reply_chance(record)
}

// Two people with the same replies and reviews get the same score, whatever else is true of them.
pub proof fn only_replies_and_reviews_count(a: Record, b: Record, reply_weight: Percent) {
  require a.recent_replies == b.recent_replies and a.reviews == b.reviews and a.stars == b.stars

  claim score(a, reply_weight) == score(b, reply_weight)
}

// Nobody is ranked lower for having better reviews, or for having proposed more often.
pub proof fn doing_better_never_hurts(better: Record, worse: Record, reply_weight: Percent) {
  require better.reviews == worse.reviews and better.stars >= worse.stars
  require better.recent_replies.size == worse.recent_replies.size
  require better.recent_replies.count(it => it == :proposal)
    >= worse.recent_replies.count(it => it == :proposal)

  claim score(better, reply_weight) >= score(worse, reply_weight)
}

// An invitation that lapses, or is declined, never raises a reply chance.
pub proof fn silence_never_helps(before: Record, after: Record, reply: Reply) {
  require reply != :proposal
    and after.recent_replies == record.latest(before.recent_replies + [reply])

  claim reply_chance(after) <= reply_chance(before)
}

test "beliefs start at a guess, and move toward what is seen" {
  var record = Record()
  expect (reply_chance(record), rating(record)) == (40, 350)

  for _ in 0..3 { record.note_reply(:proposal) }
  record.note_reply(:refusal)
  record.note_reply(:silence)
  record.note_review(5)
  record.note_review(4)
  expect (reply_chance(record), rating(record)) == (54, 400) and is_newcomer(record)
  expect [0, 25, 100].map(weight => score(record, weight)) == [40_000, 32_700, 10_800]

  record.note_review(1)
  expect not is_newcomer(record)
}
