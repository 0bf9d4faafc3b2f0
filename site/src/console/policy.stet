// The settings that the operations lead controls.
import json { Json }
import ../market/invitation { Percent }

pub const largest_wave = 12

pub type WaveSize = Int where 1 <= it <= largest_wave

// The proposals that a wave should bring in, in hundredths.
pub type Aim = Int where 50 <= it <= 600
pub type WaveCount = Int where 1 <= it <= 4
pub type Gap = Int where 6 <= it <= 48
pub type NewcomerShare = Int where 0 <= it <= 50
pub type InboxLimit = Int where 1 <= it <= 6

// A fixed wave has `wave_size` people. A learned one grows until its `aim` is expected.
pub type Sizing = fixed | learned
pub Sizing is Json

// The defaults are the habit that the lead inherits.
pub data Policy {
  sizing: Sizing = :fixed,
  wave_size: WaveSize = 7,
  aim: Aim = 200,
  waves: WaveCount = 1,
  hours_between_waves: Gap = 24,
  newcomer_share: NewcomerShare = 0,
  // Whoever already holds this many open invitations is skipped.
  inbox_limit: InboxLimit? = none,
  // How much of a rank comes from replies. The rest comes from reviews.
  reply_weight: Percent = 0,
}

pub Policy is Json

pub const old_habit = Policy {}

// A number of proposals that's kept in hundredths, such as "1.25" or "2".
pub fn proposals_text(hundredths: Int) -> Text {
  "{F64(hundredths) / 100.0}".strip_suffix(".0") else "{F64(hundredths) / 100.0}"
}

expect [50, 125, 200].map(aim => proposals_text(aim)) == ["0.5", "1.25", "2"]
