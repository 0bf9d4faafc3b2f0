import ./samples { ask, code, complete_job, design, design_and_code, invite, join, post }

test "an invitation needs every one of the job's skills" {
  var market = Market(0)
  people = [design, code, design_and_code].map(skills => join(edit market, skills))
  job = post(edit market, design_and_code)
  expect people.map(person => invite(edit market, job, person)) == [false, false, true]
}

test "nobody is invited twice, or after leaving, or to a job that has closed" {
  var market = Market(0)
  (ana, ben, cy) = (join(edit market), join(edit market), join(edit market))
  job = post(edit market)
  expect invite(edit market, job, ana) and not invite(edit market, job, ana)
  market.leave(ben, :gave_up)
  expect not invite(edit market, job, ben)
  market.lose(job)
  expect not invite(edit market, job, cy)
}

test "taking a last free slot closes a person's other invitations, until they deliver" {
  var market = Market(0)
  ana = join(edit market, capacity: 2)
  jobs = [post(edit market), post(edit market), post(edit market)]
  for job in jobs { ask(edit market, job, ana) }
  expect market.award(jobs[0], ana) and market.inboxes() == [2]
  expect market.award(jobs[1], ana) and market.inboxes() == [0]
  expect not market.award(jobs[2], ana) and market.open_jobs() == [jobs[2]]

  later = post(edit market)
  expect not invite(edit market, later, ana)
  market.deliver(jobs[0], 4)
  expect invite(edit market, later, ana)
}

test "a job is awarded once, and only to somebody who proposed" {
  var market = Market(0)
  (ana, ben, cy) = (join(edit market), join(edit market), join(edit market))
  job = post(edit market)
  ask(edit market, job, ana)
  ask(edit market, job, ben)
  expect invite(edit market, job, cy) and not market.award(job, cy)
  expect market.award(job, ana)
  expect not market.award(job, ben) and not market.award(job, ana)
  expect market.jobs[job].winner == ana and market.inboxes() == [0, 0, 0]
}

test "a record holds what was seen, and a job is reviewed once" {
  var market = Market(0)
  ana = join(edit market)
  complete_job(edit market, ana, 5)
  complete_job(edit market, ana, 2)
  market.deliver(0, 1)
  job = post(edit market)
  ask(edit market, job, ana, :refusal)
  market.hear(job, ana, :proposal)

  record = market.people[ana].record
  expect record.recent_replies == [:proposal, :proposal, :refusal]
  expect (record.invitations, record.wins, record.reviews, record.stars) == (3, 2, 2, 7)
}
