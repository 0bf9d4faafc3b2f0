// The market, the people behind it and the console, moved on one step at a time.
import ../console/policy { Policy }
import ../console/waves
import ../market/calendar { Hour }
import ../market/invitation { Invitation }
import ../market/market { Market, keeps_closed_jobs, keeps_waves }
import ./clients
import ./crowd { Crowd }
import ./dice { Dice }
import ./season

const founders = 55
const signups_a_month = 4.0

// The market runs on the old habit for this long before the lead takes over.
pub const history = 2 * calendar.month

pub type World { dice: Dice, pub readonly crowd: Crowd, pub readonly market: Market }
  claim lapses_on_time(@market)
  // No step reopens a job or changes its winner, as it could by putting back a copy of the books.
  claim every method { keeps_closed_jobs((old self).market.jobs, @market.jobs) }
  // Nor does one rewrite a wave that has gone out, whatever policy it's given.
  claim every method { keeps_waves((old self).market.jobs, @market.jobs) }
  // There is one hidden nature for each person on the books.
  claim @crowd.size() == @market.people.size

// No invitation waits for more than two days, and one that lapsed did so after just that long.
spec fn lapses_on_time(market: Market) -> Bool {
  every job in market.jobs {
    every it in job.invitations {
      age = market.now - it.sent_at
      (it.status != :waiting or (age <= 48 and age % calendar.step == 0))
        and (it.status != :lapsed or it.closed_at == it.sent_at + 48)
    }
  }
}

spec fn is_overdue(it: Invitation, now: Hour) -> Bool {
  it.status == :waiting and now - it.sent_at >= 48
}

// Every invitation that has had its two days has been answered, or has lapsed.
spec fn has_none_overdue(market: Market) -> Bool {
  every job in market.jobs {
    every it in job.invitations { not is_overdue(it, market.now) }
  }
}

// The world on January 1, with its history behind it.
pub fn World.new(seed: Int) -> World {
  // The history is all played on the old habit.
  claim before World.advance(_, given) { given == policy.old_habit }

  dice = Dice { seed }
  var world = World { dice, crowd: Crowd(dice), market: Market(-history) }
  for _ in 0..founders { world.sign_up() }
  while world.market.now < 0 { world.advance(policy.old_habit) }
  world
}

pub fn World.advance(edit self, policy: Policy) {
  // The console has one turn, under the policy that it was given, and nothing else invites anyone.
  claim waves.send_due_waves.calls.size == 1
  claim before waves.send_due_waves(_, given) { given == policy }
  claim never uses Market.invite except [waves.send_due_waves]

  // Every review comes through deliver_work, whose claim says whose talent it's drawn from.
  claim never uses Market.deliver except [World.deliver_work]

  @let_people_act()
  waves.send_due_waves(edit @market, policy)
  @market.tick()
}

// Take any two worlds, whatever their dice and hidden natures. If their books read the same once
// people have acted, then they still do after the whole step, with every invitation that it sent.
pub fn talent_is_never_consulted(world: World, other: World, policy: Policy) -> ProofOnly<Bool> {
  claim result

  var seen = copy world, other_seen = copy other
  seen.let_people_act()
  other_seen.let_people_act()

  var next = copy world, other_next = copy other
  next.advance(policy)
  other_next.advance(policy)
  proof_only(
    not identical(seen.market, other_seen.market) or identical(next.market, other_next.market)
  )
}

// This is the only part of a step that hidden natures have a say in.
fn World.let_people_act(edit self) {
  claim never uses Market.invite
  claim has_none_overdue(@market)

  @deliver_work()
  @answer_invitations()
  @decide_jobs()
  @come_and_go()
  @post_jobs()
}

fn World.deliver_work(edit self) {
  // A review is of the person who did the work.
  claim before Market.deliver(books, id, stars) {
    books.jobs.get(id)?.winner is some(worker) and stars == (old @crowd).review(id, worker)
  }

  for id in 0..@market.jobs.size {
    person = @market.jobs[id].worker() else continue
    hired_at = @market.jobs[id].closed_at else continue
    if @market.now >= hired_at + clients.duration(@dice, id) {
      @market.deliver(id, @crowd.review(id, person))
    }
  }
}

fn World.answer_invitations(edit self) {
  claim has_none_overdue(@market)

  inboxes = @market.inboxes()
  open = @market.open_jobs()
  for at, id in open {
    waiting = @market.jobs[id].invitations.filter(it => it.status == :waiting)
    for turn, it in waiting {
      invariant every other, job in @market.jobs {
        open[at..].has(other) or every held in job.invitations { not is_overdue(held, @market.now) }
      }

      invariant every held in @market.jobs[id].invitations {
        if is_overdue(held, @market.now) { waiting[turn..].has(held) }
      }

      invariant every held in @market.jobs[id].invitations {
        every listed in waiting {
          if listed.person() == held.person() { listed.sent_at == held.sent_at }
        }
      }

      reply = @crowd.reply(id, it, inboxes[it.person()], @market.now) else continue
      @market.hear(id, it.person(), reply)
    }
  }
}

fn World.decide_jobs(edit self) {
  claim if has_none_overdue(old @market) { has_none_overdue(@market) }

  for id in @market.open_jobs() {
    if clients.choice(@dice, @crowd, @market, id) is some(person) {
      _ = @market.award(id, person)
    } else if @market.now >= @market.jobs[id].brief.deadline {
      @market.lose(id)
    }
  }
}

// Nobody walks out on a job in hand, or on an invitation that's still open.
fn World.come_and_go(edit self) {
  claim if has_none_overdue(old @market) { has_none_overdue(@market) }

  for id, inbox in @market.inboxes() {
    if inbox > 0 or @market.people[id].jobs_in_hand > 0 { continue }
    reason = @crowd.reason_to_leave(id, @market.people[id], @market.now) else continue
    @market.leave(id, reason)
  }

  usual = signups_a_month * F64(calendar.step) / F64(calendar.month)
  chance = usual * season.season_of(calendar.month_of(@market.now)).signups
  if @dice.roll(:signup, @market.now) < chance { @sign_up() }
}

fn World.sign_up(edit self) { @market.join(@crowd.recruit()) }

fn World.post_jobs(edit self) {
  claim if has_none_overdue(old @market) { has_none_overdue(@market) }

  for _ in 0..clients.arrivals(@dice, @market.now) {
    @market.post(clients.brief(@dice, @market.jobs.size, @market.now))
  }
}
