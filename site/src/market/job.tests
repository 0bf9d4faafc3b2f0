import ./samples { plain_wave }

// A job with five people in its first wave. Two have proposed, one has declined and one has lapsed.
fn contested_job() -> Job {
  var job = Job(Brief {
    title: "Logo",
    client: "Acme",
    skills: Skills { main: :design },
    proposal_hours: 2,
    posted_at: 0,
    deadline: 96,
  })

  for person in 0..5 {
    if job.is_open() and not job.has_invited(person) {
      job.invite(Pick { person, seat: :ranked, chance: 50 }, plain_wave, 0)
    }
  }

  job.hear(0, :proposal, 6)
  job.hear(1, :proposal, 12)
  job.hear(2, :refusal, 18)
  job.hear(3, :silence, 48)
  job
}

test "an award closes the other invitations at that moment" {
  var job = contested_job()
  if job.has(1, :proposed) { job.award(1, 54) }
  expect job.winner == 1 and job.worker() == 1
  expect job.invitations.map(it => it.status) == [:unpaid, :won, :declined, :lapsed, :unneeded]
  expect job.invitations.map(it => it.closed_at else -1) == [54, 54, 18, 48, 54]
}

test "a lost job leaves every proposal unpaid" {
  var job = contested_job()
  if job.is_open() { job.lose(96) }
  expect job.winner is none and job.count(:unpaid) == 2 and job.count(:unneeded) == 1
}

test "a second answer changes nothing, and nor does one from somebody who withdrew" {
  var job = contested_job()
  job.withdraw(4, 50)
  before = copy job
  for person in 0..5 { job.hear(person, :proposal, 54) }
  expect job == before
}
