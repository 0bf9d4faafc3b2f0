// The jobs that closed in a period, by kind of job.
import ../market/job { Brief, Job }
import ../market/market { Market }
import ./loss { Loss }
import ./measure { Measure }
import ./tally { Period, Tally }

pub table Kind | label: Str {
  all_jobs     | "All jobs"
  two_days     | "2 days allowed"
  three_days   | "3 days allowed"
  four_days    | "4 days allowed"
  one_hour     | "1-hour proposals"
  two_hours    | "2-hour proposals"
  three_hours  | "3-hour proposals"
  one_skill    | "One skill"
  two_skills   | "Two skills"
}

fn Kind.has(self, brief: Brief) -> Bool {
  match self {
    :all_jobs => true
    :two_days => brief.days_allowed() == 2
    :three_days => brief.days_allowed() == 3
    :four_days => brief.days_allowed() == 4
    :one_hour => brief.proposal_hours == 1
    :two_hours => brief.proposal_hours == 2
    :three_hours => brief.proposal_hours == 3
    :one_skill => brief.skills.second is none
    :two_skills => brief.skills.second is not none
  }
}

pub data Counts {
  closed: Int = 0,
  filled: Int = 0,
  unpaid_hours: Int = 0,
  too_few_free: Int = 0,
  no_proposal: Int = 0,
  none_chosen: Int = 0,
}

// The rates are worked out and judged just as the tiles' are.
fn Counts.as_tally(self) -> Tally {
  Tally { closed: @closed, filled: @filled, unpaid_hours: @unpaid_hours }
}

pub fn Counts.rate(self, it: Measure) -> Text { it.show(it.of(@as_tally())) }

// A row in which no job has closed hasn't missed anything.
pub fn Counts.misses_goal(self) -> Bool { @closed > 0 and not Measure.filled.is_met(@as_tally()) }

pub fn of(market: Market, kind: Kind, period: Period) -> Counts {
  // Every job that closed was filled, or else was lost for just one reason.
  claim result.closed
    == result.filled + result.too_few_free + result.no_proposal + result.none_chosen

  claim every part: Part { result.get(part) == total(market.jobs, kind, period, part) }

  var sum = Counts {}
  for job in market.jobs {
    if not is_in(job, kind, period) { continue }
    sum.closed += 1
    sum.unpaid_hours += tally.unpaid_hours(job)
    match loss.of(job) {
      none => sum.filled += 1
      some(:too_few_free) => sum.too_few_free += 1
      some(:no_proposal) => sum.no_proposal += 1
      some(:none_chosen) => sum.none_chosen += 1
    }
  }

  sum
}

fn is_in(job: Job, kind: Kind, period: Period) -> Bool {
  period.has(job.closed_at) and kind.has(job.brief)
}

// One of a row's counts.
pub type Part = closed | filled | unpaid_hours | lost(Loss)

spec fn Counts.get(self, part: Part) -> Int {
  match part {
    :closed => @closed
    :filled => @filled
    :unpaid_hours => @unpaid_hours
    :lost(:too_few_free) => @too_few_free
    :lost(:no_proposal) => @no_proposal
    :lost(:none_chosen) => @none_chosen
  }
}

spec fn total(jobs: [Job], kind: Kind, period: Period, part: Part) -> Int {
  match part {
    :closed => jobs.count(job => is_in(job, kind, period))
    :filled => jobs.count(job => is_in(job, kind, period) and job.winner is not none)
    :unpaid_hours =>
      jobs.sum(job => if is_in(job, kind, period) { tally.unpaid_hours(job) } else { 0 })
    :lost(reason) => jobs.count(job => is_in(job, kind, period) and loss.of(job) == reason)
  }
}

// Each group of rows adds up to all jobs, in every count.
pub proof fn groups_add_up(market: Market, period: Period, part: Part) {
  spec all = of(market, :all_jobs, period).get(part)
  claim all
    == of(market, :two_days, period).get(part)
      + of(market, :three_days, period).get(part)
      + of(market, :four_days, period).get(part)
  claim all
    == of(market, :one_hour, period).get(part)
      + of(market, :two_hours, period).get(part)
      + of(market, :three_hours, period).get(part)
  claim all == of(market, :one_skill, period).get(part) + of(market, :two_skills, period).get(part)

  totals_add_up(market.jobs, period, part)
}

proof fn totals_add_up(jobs: [Job], period: Period, part: Part) {
  spec all = total(jobs, :all_jobs, period, part)
  claim all
    == total(jobs, :two_days, period, part)
      + total(jobs, :three_days, period, part)
      + total(jobs, :four_days, period, part)
  claim all
    == total(jobs, :one_hour, period, part)
      + total(jobs, :two_hours, period, part)
      + total(jobs, :three_hours, period, part)
  claim all == total(jobs, :one_skill, period, part) + total(jobs, :two_skills, period, part)

  if jobs.size > 0 { totals_add_up(jobs[..jobs.size - 1], period, part) }
}

// The row for all jobs has the tiles' own counts.
pub proof fn all_jobs_match_the_tiles(market: Market, early_winners: [Size], period: Period) {
  spec all = of(market, :all_jobs, period)
  spec tiles = tally.of(market, early_winners, period)
  claim all.closed == tiles.closed and all.filled == tiles.filled
  claim all.unpaid_hours == tiles.unpaid_hours

  prove all.get(:closed) == total(market.jobs, :all_jobs, period, :closed)
  prove all.get(:filled) == total(market.jobs, :all_jobs, period, :filled)
  prove all.get(:unpaid_hours) == total(market.jobs, :all_jobs, period, :unpaid_hours)
}
