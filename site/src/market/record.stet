// All that the console has seen of one freelancer: their replies, and their clients' reviews.
import ./calendar { Hour }
import ./invitation { Reply }
import ./job { Stars }

// Older replies are forgotten, so that the console notices when somebody goes quiet.
pub const replies_kept = 12

pub type Record {
  pub readonly recent_replies: List<Reply> = [],
  pub readonly invitations: Size = 0,
  pub readonly last_invited_at: Hour? = none,
  pub readonly proposals_since_win: Size = 0,
  pub readonly wins: Size = 0,
  pub readonly reviews: Size = 0,
  pub readonly stars: Size = 0,
}
  claim @recent_replies.size <= replies_kept
  claim @reviews <= @stars <= 5 * @reviews

// The last twelve of these replies.
pub spec fn latest(replies: [Reply]) -> [Reply] { replies[max(replies.size - 12, 0)..] }

pub fn Record.new() -> Record { Record {} }

pub fn Record.note_invitation(edit self, now: Hour) {
  @invitations += 1
  @last_invited_at = now
}

pub fn Record.note_reply(edit self, reply: Reply) {
  if @recent_replies.size == replies_kept { _ = @recent_replies.remove(0) }
  @recent_replies.push(reply)
  if reply == :proposal { @proposals_since_win += 1 }
}

pub fn Record.note_win(edit self) {
  @wins += 1
  @proposals_since_win = 0
}

pub fn Record.note_review(edit self, stars: Stars) {
  @reviews += 1
  @stars += stars
}

test "only the latest replies are kept" {
  var record = Record()
  record.note_reply(:refusal)
  record.note_reply(:silence)
  for _ in 0..11 { record.note_reply(:proposal) }
  expect record.recent_replies == [Reply.silence] + List.filled(11, Reply.proposal)
  expect record.proposals_since_win == 11
}
