// A line about each freelancer, and how evenly the work is spread among them.
import fields { Fields }
import ../console/ranking
import ../market/invitation { PersonId }
import ../market/market { Market }
import ./roster { Standing }
import ./tally { Period }

// `rating` is in hundredths of a star. `hires` and `unpaid_hours` are those of the period.
pub data Person {
  key id: PersonId,
  name: Text,
  skills: Text,
  standing: Standing,
  status: Text,
  is_here: Bool,
  inbox: Int,
  chance: Int,
  rating: Int,
  reviews: Int,
  hires: Int,
  unpaid_hours: Int,
  written: Written,
}

// The numbers that are written with a unit or a point. The table sorts by the number, but has to
// search what it shows.
pub data Written { chance: Text, rating: Text, unpaid_hours: Text }

pub Person is Fields
pub Written is Fields

// The most hired come first. Whoever left before the period began is left out.
pub fn of(market: Market, early_winners: [PersonId], period: Period) -> List<Person> {
  // As many are marked as gone as the tally says left, in any period that reaches to the present.
  claim if market.people.all(person => person.departure is not some(gone) or gone.at < period.to) {
    sum = tally.of(market, early_winners, period)
    result.count(line => not line.is_here) == sum.worn_out + sum.gave_up
  }

  // Nobody who is still here is missing.
  claim result.count(line => line.is_here)
    == market.people.count(person => person.departure is none)

  (inboxes, hires, unpaid) =
    (market.inboxes(), roster.hires(market, period), unpaid_hours(market, period))
  var lines = List<Person>()
  for id, it in market.people {
    invariant lines.count(line => line.is_here)
      == market.people[..id].count(person => person.departure is none)
    invariant lines.count(line => not line.is_here) == market.people[..id].count(
      person => person.departure is some(gone) and gone.at >= period.from
    )

    if it.departure is some(gone) and gone.at < period.from { continue }
    (chance, rating) = (ranking.reply_chance(it.record), ranking.rating(it.record))
    lines.push(Person {
      id,
      name: it.profile.name,
      skills: it.profile.skills.label(),
      standing: roster.standing(id, it, early_winners),
      status: if it.departure is some(gone) {
        gone.reason.status
      } else {
        "{it.jobs_in_hand} of {it.profile.capacity} slots"
      },
      is_here: it.is_here(),
      inbox: inboxes[id],
      chance,
      rating,
      reviews: it.record.reviews,
      hires: hires[id],
      unpaid_hours: unpaid[id],
      written: Written {
        chance: "{chance}%",
        rating: stars_text(rating),
        unpaid_hours: "{unpaid[id]} h",
      },
    })
  }

  lines.sorted_by(line => -line.hires)
}

fn unpaid_hours(market: Market, period: Period) -> List<Int> {
  var hours = List.filled(market.people.size, 0)
  for job in market.jobs {
    if not period.has(job.closed_at) { continue }
    for it in job.invitations {
      if it.status == :unpaid { hours[it.person()] += job.brief.proposal_hours }
    }
  }

  hours
}

// The fewest people who between them won at least half of the jobs, given the most hired first.
pub fn winners_of_half(hires: [Int]) -> Int {
  total = hires.sum()
  var count = 0, won = 0
  while 2 * won < total {
    won += hires[count]
    count += 1
  }

  count
}

pub fn stars_text(hundredths: Int) -> Text { "{hundredths / 100}.{(hundredths % 100).zero_pad(2)}" }

expect [winners_of_half([5, 3, 2]), winners_of_half([4, 3, 2]), winners_of_half([0, 0])]
  == [1, 2, 0]

expect stars_text(405) == "4.05"
