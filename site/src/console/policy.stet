// The settings that the operations lead controls.
import json { Json }
import ../market/calendar
import ../market/invitation { Percent, Target }
import ../market/job { Brief }
import ./fairness
import ./stops { Stops }

pub const largest_wave = 12

pub const wave_sizes = Stops { least: 1, most: largest_wave }
pub type WaveSize = Int where wave_sizes.least <= it <= wave_sizes.most

// The proposals that a wave should bring in, in hundredths.
pub const aims = Stops { least: 25, most: 300, step: 25 }
pub type Aim = Int where aims.least <= it <= aims.most

pub const wave_counts = Stops { least: 1, most: 4 }
pub type WaveCount = Int where wave_counts.least <= it <= wave_counts.most

pub const gaps = Stops { least: 6, most: 48, step: calendar.step }
pub type Gap = Int where gaps.least <= it <= gaps.most

pub const newcomer_shares = Stops { least: 0, most: 50, step: 5 }
pub type NewcomerShare = Int where newcomer_shares.least <= it <= newcomer_shares.most

pub const inbox_limits = Stops { least: 1, most: 6 }
pub type InboxLimit = Int where inbox_limits.least <= it <= inbox_limits.most

pub const rush_scales = Stops { least: 100, most: 300, step: 25 }
pub type RushScale = Int where rush_scales.least <= it <= rush_scales.most

pub const long_scales = Stops { least: 25, most: 100, step: 25 }
pub type LongScale = Int where long_scales.least <= it <= long_scales.most

// A weight may be any Percent.
pub const reply_weights = Stops { least: 0, most: 100, step: 10 }

// A fixed wave has `wave_size` people. A learned one grows until its `aim` is expected.
pub type Sizing = fixed | learned
pub Sizing is Json

// The defaults are the habit that the lead inherits.
pub data Policy {
  sizing: Sizing = :fixed,
  wave_size: WaveSize = 7,
  aim: Aim = 200,
  waves: WaveCount = 1,
  hours_between_waves: Gap = 24,
  newcomer_share: NewcomerShare = 0,
  // Whoever already holds this many open invitations is skipped.
  inbox_limit: InboxLimit? = none,
  // How much of a rank comes from replies. The rest comes from reviews.
  reply_weight: Percent = 0,
  // These percentages scale the waves of two-day jobs, and of those with three-hour proposals.
  rush_scale: RushScale = 100,
  long_scale: LongScale = 100,
  // A job's next wave is due at once if none of its invitations is open.
  skips_wait: Bool = false,
  // Their invitations still fill inboxes, as other jobs see them.
  two_skills_ignore_limit: Bool = false,
  // A wave that runs out of free people goes on to those whom only the inbox limit kept out.
  tops_up: Bool = false,
}

pub Policy is Json

pub const old_habit = Policy {}

// With one wave, there's nothing to wait between.
pub fn Policy.has_waits(self) -> Bool { @waves > 1 }

pub table Switch          | label: Str {
  skips_wait              | "Skip the wait when nobody's left"
  two_skills_ignore_limit | "Two-skill jobs ignore the inbox limit"
  tops_up                 | "Top up short waves"
}

pub fn Policy.is_on(self, switch: Switch) -> Bool {
  match switch {
    :skips_wait => @skips_wait
    :two_skills_ignore_limit => @two_skills_ignore_limit
    :tops_up => @tops_up
  }
}

// An idle switch keeps its position, but has nothing to act on.
pub fn Policy.is_idle(self, switch: Switch) -> Bool {
  match switch {
    :skips_wait => not @has_waits()
    :two_skills_ignore_limit | :tops_up => @inbox_limit is none
  }
}

// What each wave of this job is sized for. It's rounded once, after both percentages, halves up.
pub fn Policy.target_for(self, brief: Brief) -> Target {
  claim fairness.is_sized_for(result, brief, self)

  // At 100% nothing is scaled, so a year that was saved without the percentages plays as it did.
  claim if @rush_scale == 100 and @long_scale == 100 {
    result == if @sizing == :fixed { Target.people(@wave_size) } else { Target.proposals(@aim) }
  }

  // However small the percentage, a job is never sized to invite nobody.
  claim not fairness.is_full([], result)

  rush = if brief.days_allowed() == 2 { @rush_scale } else { 100 }
  long = if brief.proposal_hours == 3 { @long_scale } else { 100 }
  usual: Int = if @sizing == :fixed { @wave_size } else { @aim }
  scaled = (usual * rush * long + 5000) / 10_000
  match @sizing {
    :fixed => :people(scaled.clamp(1, largest_wave))
    :learned => :proposals(scaled)
  }
}

pub fn Policy.inbox_limit_for(self, brief: Brief) -> InboxLimit? {
  if @two_skills_ignore_limit and brief.skills.second is not none { none } else { @inbox_limit }
}

// A number of proposals that's kept in hundredths, such as "1.25" or "2".
pub fn proposals_text(hundredths: Int) -> Text {
  "{F64(hundredths) / 100.0}".strip_suffix(".0") else "{F64(hundredths) / 100.0}"
}

expect [50, 125, 200].map(aim => proposals_text(aim)) == ["0.5", "1.25", "2"]

pub fn target_text(target: Target) -> Text {
  match target {
    :people(count) => count.with_noun("person", "people")
    :proposals(aim) => "{proposals_text(aim)} {if aim == 100 { "proposal" } else { "proposals" }}"
  }
}

// The policy in a sentence or two.
pub fn Policy.describe(self) -> Text {
  size = match @sizing {
    :fixed => target_text(:people(@wave_size))
    :learned => "enough people for {target_text(:proposals(@aim))}"
  }

  var parts: List<Text> = [
    if @waves == 1 {
      "One wave of {size}"
    } else {
      "Up to {@waves} waves of {size}, {calendar.span(@hours_between_waves)} apart"
    },
    if @reply_weight == 0 { "Ranked by reviews" } else { "Ranked {@reply_weight}% by replies" },
  ]
  if @newcomer_share > 0 { parts.push("{@newcomer_share}% of seats for newcomers") }
  if @inbox_limit is some(limit) { parts.push("Inbox limit of {limit}") }
  if @rush_scale != 100 { parts.push("Rush jobs at {@rush_scale}%") }
  if @long_scale != 100 { parts.push("Long proposals at {@long_scale}%") }
  for switch in Switch.all {
    if @is_on(switch) and not @is_idle(switch) { parts.push(switch.label) }
  }

  "{parts.join(". ")}."
}

expect old_habit.describe() == "One wave of 7 people. Ranked by reviews."

expect Policy { sizing: :learned, aim: 100, inbox_limit: 2 }.describe()
  == "One wave of enough people for 1 proposal. Ranked by reviews. Inbox limit of 2."
