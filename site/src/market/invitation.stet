import ./calendar { Hour }

// A freelancer's place in the market's list of people.
pub type PersonId = Size

pub type Percent = Int where 0 <= it <= 100

// Whether someone was invited for their rank, to a seat that's reserved for newcomers, or past the
// inbox limit to top up a wave.
pub type Seat = ranked | reserved | extra

// Whom the console chose and why. `chance` is how likely it thought a proposal was.
pub data Pick { person: PersonId, seat: Seat, chance: Percent }

// What a wave is sized for: a number of people, or an aim in hundredths of a proposal.
pub type Target = people(Int) | proposals(Int)

// A wave as it went out. It was early if it skipped some of the wait, and short if it ran out of
// people before it reached its target.
pub data Wave { number: Int, target: Target, is_early: Bool, is_short: Bool }

pub table Status | is_open: Bool | label: Str {
  waiting        | true          | "Waiting for an answer"
  proposed       | true          | "Sent a proposal"
  won            | false         | "Hired"
  unpaid         | false         | "Proposal went unpaid"
  declined       | false         | "Declined"
  lapsed         | false         | "Never answered"
  unneeded       | false         | "Closed before an answer"
}

// What can become of an invitation that's waiting.
pub type Reply = proposal | refusal | silence

// An invitation that has had no answer for this long lapses.
pub const time_to_answer = 2 * calendar.day

pub data Invitation {
  pick: Pick,
  wave: Wave,
  sent_at: Hour,
  status: Status = :waiting,
  closed_at: Hour? = none,
}

pub fn Invitation.person(self) -> PersonId { @pick.person }

pub fn Invitation.is_open(self) -> Bool {
  claim result == (@status is :waiting | :proposed)

  @status.is_open
}

pub fn Invitation.after(self, reply: Reply, now: Hour) -> Invitation {
  match reply {
    :proposal => Invitation { ..self, status: :proposed }
    :refusal => Invitation { ..self, status: :declined, closed_at: now }
    :silence => Invitation { ..self, status: :lapsed, closed_at: now }
  }
}

// The invitation once the job has gone to somebody else, or to nobody.
pub fn Invitation.closed(self, now: Hour) -> Invitation {
  claim not result.is_open()
  claim if @is_open() { result.closed_at == now } else { result == self }

  // A proposal that's closed counts as unpaid, and closing early never counts as a lapse.
  claim if @status == :proposed { result.status == :unpaid }
  claim if @status == :waiting { result.status == :unneeded }

  match @status {
    :waiting => Invitation { ..self, status: :unneeded, closed_at: now }
    :proposed => Invitation { ..self, status: :unpaid, closed_at: now }
    else => self
  }
}

pub fn Invitation.accepted(self, now: Hour) -> Invitation {
  Invitation { ..self, status: :won, closed_at: now }
}
