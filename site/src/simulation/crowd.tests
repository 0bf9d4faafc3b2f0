import ../market/samples
import ../market/invitation { Pick }

const usual = Nature { talent: 0.5, keenness: 0.5, attention: 0.5, tolerance: 10, patience: 240 }

fn crowd_of(natures: [Nature]) -> Crowd { Crowd { dice: Dice { seed: 1 }, natures: copy natures } }

fn invitation_to(person: PersonId) -> Invitation {
  Invitation {
    pick: Pick { person, seat: :ranked, chance: 50 },
    wave: samples.plain_wave,
    sent_at: 0,
  }
}

test "over many jobs, each person's reviews come to the stars that their talent deserves" {
  crowd = crowd_of([0.5, 0.0, 1.0, 0.25].map(talent => Nature { ..usual, talent }))
  for person in 0..4 {
    hundredths = List.filled_by(2000, job => Int(crowd.review(job, person))).sum() / 20

    // Luck can't lift a review above five stars, so the very best fall a quarter of a star short.
    expected = min(crowd.reveal_talent(person), 475)
    expect (hundredths - expected).abs() <= 5
  }
}

test "more talent makes a better proposal, whoever has it" (job: u16) {
  (weak, strong) = (Nature { ..usual, talent: 0.1 }, Nature { ..usual, talent: 0.9 })
  (first_is_strong, second_is_strong) = (crowd_of([strong, weak]), crowd_of([weak, strong]))
  expect first_is_strong.pitch(job, 0) > second_is_strong.pitch(job, 0)
  expect first_is_strong.pitch(job, 1) < second_is_strong.pitch(job, 1)
}

test "each person answers by their own nature, and one who never reads lapses at two days" (
  job: u16,
) {
  crowd = crowd_of([
    Nature { ..usual, attention: 1.0, keenness: 1.0 },
    Nature { ..usual, attention: 1.0, keenness: 0.0 },
    Nature { ..usual, attention: 0.0 },
  ])
  expect crowd.reply(job, invitation_to(0), 1, 6) == :proposal
  expect crowd.reply(job, invitation_to(1), 1, 6) == :refusal
  expect crowd.reply(job, invitation_to(2), 1, 42) is none
  expect crowd.reply(job, invitation_to(2), 1, 48) == :silence
}

test "each person leaves when their own tolerance or patience runs out" {
  crowd = crowd_of([usual, Nature { ..usual, tolerance: 2, patience: 120 }])
  profile = Profile { name: "Ana", skills: Skills { main: :design }, capacity: 1 }
  var person = Freelancer { profile, joined_at: 24 }
  expect crowd.reason_to_leave(1, person, 138) is none
  expect crowd.reason_to_leave(1, person, 144) == :gave_up
  expect crowd.reason_to_leave(0, person, 144) is none

  person.record.note_invitation(144)
  person.record.note_reply(:proposal)
  expect crowd.reason_to_leave(1, person, 150) is none
  person.record.note_reply(:proposal)
  expect crowd.reason_to_leave(1, person, 150) == :worn_out
  expect crowd.reason_to_leave(0, person, 150) is none
  person.record.note_win()
  expect crowd.reason_to_leave(1, person, 150) is none
}

// How many of 4,000 invitations get read in one step.
fn read_in(month: Int, inbox: Int) -> Int {
  (crowd, now) = (crowd_of([usual]), 720 * month + 6)
  sent = Invitation { ..invitation_to(0), sent_at: now - 6 }
  List.filled_by(4000, job => crowd.reply(job, sent, inbox, now)).count(it => it is not none)
}

test "inboxes are checked half as often in July and August" {
  month = each(0..12)
  expect (read_in(month, 1) - if month is 6 | 7 { 1000 } else { 2000 }).abs() < 100
}

test "a fuller inbox means a slower answer" {
  inbox = each(1..8)
  expect read_in(0, inbox + 1) < read_in(0, inbox)
}
