// The jobs that closed in a period, by kind of job.
import ../market/job { Brief, Job }
import ../market/market { Market }
import ./loss { Loss }
import ./measure { Measure }
import ./tally { Period, Tally }

pub table Kind | label: Str {
  all_jobs     | "All jobs"
  two_days     | "2 days allowed"
  three_days   | "3 days allowed"
  four_days    | "4 days allowed"
  one_hour     | "1-hour proposals"
  two_hours    | "2-hour proposals"
  three_hours  | "3-hour proposals"
  one_skill    | "One skill"
  two_skills   | "Two skills"
}

fn Kind.has(self, brief: Brief) -> Bool {
  match self {
    :all_jobs => true
    :two_days => brief.days_allowed() == 2
    :three_days => brief.days_allowed() == 3
    :four_days => brief.days_allowed() == 4
    :one_hour => brief.proposal_hours == 1
    :two_hours => brief.proposal_hours == 2
    :three_hours => brief.proposal_hours == 3
    :one_skill => brief.skills.second is none
    :two_skills => brief.skills.second is not none
  }
}

pub data Counts {
  closed: Int = 0,
  filled: Int = 0,
  unpaid_hours: Int = 0,
  too_few_free: Int = 0,
  no_proposal: Int = 0,
  none_chosen: Int = 0,
}

// The rates are worked out and judged just as the tiles' are.
fn Counts.as_tally(self) -> Tally {
  Tally { closed: @closed, filled: @filled, unpaid_hours: @unpaid_hours }
}

pub fn Counts.rate(self, it: Measure) -> Text { it.show(it.of(@as_tally())) }

// A row in which no job has closed hasn't missed anything.
pub fn Counts.misses_goal(self) -> Bool { @closed > 0 and not Measure.filled.is_met(@as_tally()) }

pub fn of(market: Market, kind: Kind, period: Period) -> Counts {
  // Every job that closed was filled, or else was lost for just one reason.
  claim result.closed
    == result.filled + result.too_few_free + result.no_proposal + result.none_chosen

  claim result.closed == market.jobs.count(job => is_in(job, kind, period))
  claim result.filled
    == market.jobs.count(job => is_in(job, kind, period) and job.winner is not none)
  claim result.unpaid_hours
    == market.jobs.sum(job => if is_in(job, kind, period) { tally.unpaid_hours(job) } else { 0 })
  claim result.too_few_free == lost_for(:too_few_free, market, kind, period)
  claim result.no_proposal == lost_for(:no_proposal, market, kind, period)
  claim result.none_chosen == lost_for(:none_chosen, market, kind, period)

  var sum = Counts {}
  for job in market.jobs {
    if not is_in(job, kind, period) { continue }
    sum.closed += 1
    sum.unpaid_hours += tally.unpaid_hours(job)
    match loss.of(job) {
      none => sum.filled += 1
      some(:too_few_free) => sum.too_few_free += 1
      some(:no_proposal) => sum.no_proposal += 1
      some(:none_chosen) => sum.none_chosen += 1
    }
  }

  sum
}

fn is_in(job: Job, kind: Kind, period: Period) -> Bool {
  period.has(job.closed_at) and kind.has(job.brief)
}

spec fn lost_for(reason: Loss, market: Market, kind: Kind, period: Period) -> Int {
  market.jobs.count(job => is_in(job, kind, period) and loss.of(job) == reason)
}

// Each group of rows adds up to all jobs, in every count.
pub proof fn groups_add_up(market: Market, period: Period) {
  spec all = of(market, :all_jobs, period)
  claim adds_up(
    all,
    of(market, :two_days, period),
    of(market, :three_days, period),
    of(market, :four_days, period),
  )
  claim adds_up(
    all,
    of(market, :one_hour, period),
    of(market, :two_hours, period),
    of(market, :three_hours, period),
  )
  claim adds_up(all, of(market, :one_skill, period), of(market, :two_skills, period), Counts {})
}

spec fn adds_up(all: Counts, a: Counts, b: Counts, c: Counts) -> Bool {
  all.closed == a.closed + b.closed + c.closed
    and all.filled == a.filled + b.filled + c.filled
    and all.unpaid_hours == a.unpaid_hours + b.unpaid_hours + c.unpaid_hours
    and all.too_few_free == a.too_few_free + b.too_few_free + c.too_few_free
    and all.no_proposal == a.no_proposal + b.no_proposal + c.no_proposal
    and all.none_chosen == a.none_chosen + b.none_chosen + c.none_chosen
}

// The row for all jobs has the tiles' own counts.
pub proof fn all_jobs_match_the_tiles(market: Market, early_winners: [Size], period: Period) {
  spec all = of(market, :all_jobs, period)
  spec tiles = tally.of(market, early_winners, period)
  claim all.closed == tiles.closed and all.filled == tiles.filled
  claim all.unpaid_hours == tiles.unpaid_hours
}
