import ./calendar { Hour }
import ./record { Record }
import ./skill { Skills }

// What a freelancer says about themselves. `capacity` is how many jobs they can work on at once.
pub data Profile { name: Text, skills: Skills, capacity: Size }

// Worn out by proposals that went unpaid, or tired of waiting to be invited.
pub table Reason | label: Str {
  worn_out       | "Left, worn out"
  overlooked     | "Left, overlooked"
}

pub data Departure { at: Hour, reason: Reason }

pub data Freelancer {
  profile: Profile,
  joined_at: Hour,
  jobs_in_hand: Size = 0,
  record: Record = Record(),
  departure: Departure? = none,
}

pub fn Freelancer.is_here(self) -> Bool { @departure is none }

pub fn Freelancer.is_available(self) -> Bool { @is_here() and @jobs_in_hand < @profile.capacity }
