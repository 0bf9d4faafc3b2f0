// The market, the people behind it and the console, moved on one step at a time.
import ../console/policy { Policy }
import ../console/waves
import ../market/calendar
import ../market/market { Market }
import ./clients
import ./crowd { Crowd }
import ./dice { Dice }
import ./season

const founders = 55
const signups_a_month = 4.0

// The market runs on the old habit for this long before the lead takes over.
pub const history = 2 * calendar.month

pub type World { dice: Dice, pub readonly crowd: Crowd, pub readonly market: Market }

// The world on January 1, with its history behind it.
pub fn World.new(seed: Int) -> World {
  dice = Dice { seed }
  var world = World { dice, crowd: Crowd(dice), market: Market(-history) }
  for _ in 0..founders { world.sign_up() }
  while world.market.now < 0 { world.advance(policy.old_habit) }
  world
}

pub fn World.advance(edit self, policy: Policy) {
  @deliver_work()
  @answer_invitations()
  @decide_jobs()
  @come_and_go()
  @post_jobs()
  @send_invitations(policy)
  @market.tick()
}

// The console is handed the market's books, and never the crowd.
fn World.send_invitations(edit self, policy: Policy) { waves.send_due_waves(edit @market, policy) }

// Swap everybody's hidden nature for any other, along with the dice that made it, and the console
// sends just the same invitations.
pub fn talent_is_never_consulted(world: World, other: World, policy: Policy) -> ProofOnly<Bool> {
  claim result

  var real = copy world, swapped = World { ..other, market: world.market }
  real.send_invitations(policy)
  swapped.send_invitations(policy)
  proof_only(identical(real.market, swapped.market))
}

fn World.deliver_work(edit self) {
  for id in 0..@market.jobs.size {
    person = @market.jobs[id].worker() else continue
    hired_at = @market.jobs[id].closed_at else continue
    if @market.now >= hired_at + clients.duration(@dice, id) {
      @market.deliver(id, @crowd.review(id, person))
    }
  }
}

fn World.answer_invitations(edit self) {
  inboxes = @market.inboxes()
  for id in @market.open_jobs() {
    for it in @market.jobs[id].invitations.filter(it => it.status == :waiting) {
      reply = @crowd.reply(id, it, inboxes[it.person()], @market.now) else continue
      @market.hear(id, it.person(), reply)
    }
  }
}

fn World.decide_jobs(edit self) {
  for id in @market.open_jobs() {
    if clients.choice(@dice, @crowd, @market, id) is some(person) {
      _ = @market.award(id, person)
    } else if @market.now >= @market.jobs[id].brief.deadline {
      @market.lose(id)
    }
  }
}

// Nobody walks out on a job in hand, or on an invitation that's still open.
fn World.come_and_go(edit self) {
  for id, inbox in @market.inboxes() {
    if inbox > 0 or @market.people[id].jobs_in_hand > 0 { continue }
    reason = @crowd.reason_to_leave(id, @market.people[id], @market.now) else continue
    @market.leave(id, reason)
  }

  usual = signups_a_month * F64(calendar.step) / F64(calendar.month)
  chance = usual * season.season_of(calendar.month_of(@market.now)).signups
  if @dice.roll(:signup, @market.now) < chance { @sign_up() }
}

fn World.sign_up(edit self) { @market.join(@crowd.recruit()) }

fn World.post_jobs(edit self) {
  for _ in 0..clients.arrivals(@dice, @market.now) {
    @market.post(clients.brief(@dice, @market.jobs.size, @market.now))
  }
}
