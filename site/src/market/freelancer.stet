import ./calendar { Hour }
import ./record { Record }
import ./skill { Skills }

// What a freelancer says about themselves. `capacity` is how many jobs they can work on at once.
pub data Profile { name: Text, skills: Skills, capacity: Size }

// Why somebody left: worn out by proposals that went unpaid, or tired of waiting to be invited.
// `label` names the reason in a chart's key, `phrase` follows a count, and `status` is said of one
// person.
pub table Reason | label: Str        | phrase: Str       | status: Str {
  worn_out       | "Worn out"        | "worn out"        | "Left, worn out"
  gave_up        | "Gave up waiting" | "gave up waiting" | "Left, overlooked"
}

pub data Departure { at: Hour, reason: Reason }

pub data Freelancer {
  profile: Profile,
  joined_at: Hour,
  jobs_in_hand: Size = 0,
  record: Record = Record(),
  departure: Departure? = none,
}

pub fn Freelancer.is_here(self) -> Bool { @departure is none }

pub fn Freelancer.is_available(self) -> Bool { @is_here() and @jobs_in_hand < @profile.capacity }
