// The lead's year, beside the year that the same market would have had if she'd changed nothing.
import json { Json }
import ./console/policy { Policy, old_habit }
import ./figures/tally { Period, Tally }
import ./market/calendar { Hour }
import ./market/invitation { PersonId }
import ./simulation/world { World }

pub type Seed = Int where 1 <= it <= 9999

pub data Change { at: Hour, policy: Policy }
pub Change is Json

// All that it takes to play a year again, exactly as it went.
pub data Diary { seed: Seed = 1, changes: List<Change> = [], now: Hour = 0 }
pub Diary is Json

pub type Year {
  pub readonly seed: Seed,
  pub readonly changes: List<Change> = [],
  pub readonly world: World,
  pub readonly untouched: World,
  pub readonly early_winners: List<PersonId>,
}
  // The policy changes only when the lead changes it.
  claim every method except [set_policy] { @changes == old @changes }

pub fn Year.new(seed: Seed) -> Year {
  start = World(seed)
  Year { seed, early_winners: tally.top_winners(start.market), untouched: copy start, world: start }
}

pub fn Year.replay(diary: Diary) -> Year {
  var year = Year(diary.seed)
  catch_up(edit year, diary)
  year
}

// Whether the diary tells of this same year, at this moment or a later one.
pub fn Year.leads_to(self, diary: Diary) -> Bool {
  now = @now()
  diary.seed == @seed
    and diary.now >= now
    and diary.changes.filter(it => it.at < now) == @changes.filter(it => it.at < now)
}

// Plays the rest of a diary that the year leads to.
pub fn catch_up(edit year: Year, diary: Diary) {
  start = year.now()
  year.set_policy(diary.changes.last_where(it => it.at <= start)?.policy else old_habit)
  for change in diary.changes.filter(it => start < it.at <= diary.now) {
    year.advance_to(change.at)
    year.set_policy(change.policy)
  }

  year.advance_to(diary.now)
}

pub fn Year.diary(self) -> Diary { Diary { seed: @seed, changes: @changes, now: @now() } }

pub fn Year.now(self) -> Hour { @world.market.now }

pub fn Year.has_begun(self) -> Bool { @now() > 0 }

pub fn Year.is_over(self) -> Bool { @now() >= calendar.year }

// The months that have had any trade, including the one that's under way.
pub fn Year.months_begun(self) -> Int { @now().ceil_div(calendar.month) }

pub fn Year.policy(self) -> Policy {
  claim result == if @changes.last() is some(latest) { latest.policy } else { old_habit }

  @changes.last()?.policy else old_habit
}

// Several changes with no time between them count as one, or as none if they cancel out.
pub fn Year.set_policy(edit self, chosen: Policy) {
  claim if @is_over() { @changes == old @changes } else { @policy() == chosen }

  // What has already happened stays as it was.
  claim identical(self, Year { ..old self, changes: @changes })

  if @is_over() { return }
  if @changes.last()?.at == @now() { _ = @changes.pop() }
  if chosen != @policy() { @changes.push(Change { at: @now(), policy: chosen }) }
}

// The last change of each day. Dragging a slider while the clock runs makes several.
pub fn Year.daily_changes(self) -> List<Change> {
  var kept = List<Change>()
  for change in @changes {
    if kept.last() is some(last) and last.at / calendar.day == change.at / calendar.day {
      _ = kept.pop()
    }

    kept.push(change)
  }

  kept
}

pub fn Year.advance_to(edit self, hour: Hour) {
  claim never uses World.advance except [Year.step]

  while @now() < hour and not @is_over() { @step() }
}

fn Year.step(edit self) {
  // The lead's market runs on her policy, and its twin on the old habit.
  claim identical(@world, advanced(old @world, old @policy()))
  claim identical(@untouched, advanced(old @untouched, old_habit))

  @world.advance(@policy())
  @untouched.advance(old_habit)
}

// A claim can't call a method that edits, so it calls this.
fn advanced(take next: World, chosen: Policy) -> World {
  next.advance(chosen)
  next
}

pub fn Year.tally(self, period: Period) -> Tally { tally.of(@world.market, @early_winners, period) }

pub fn Year.untouched_tally(self, period: Period) -> Tally {
  tally.of(@untouched.market, @early_winners, period)
}
