// What to try next time, for a goal that was missed.
import ../console/policy { Policy }
import ./measure { Measure }
import ./tally { Tally }

table Move      | label: Str {
  more_waves    | "more waves"
  fewer_waves   | "fewer waves"
  larger_waves  | "larger waves"
  smaller_waves | "smaller waves"
  longer_wait   | "a longer wait between waves"
  looser_inbox  | "a looser inbox limit"
  tighter_inbox | "a tighter inbox limit"
  more_seats    | "more seats for newcomers"
}

// The lead can follow a piece of advice if there's a policy that goes further that way.
spec fn can_follow(move: Move, current: Policy) -> Bool {
  any next: Policy { goes_further(move, current, next) }
}

spec fn goes_further(move: Move, from: Policy, to: Policy) -> Bool {
  match move {
    :more_waves => to.waves > from.waves
    :fewer_waves => to.waves < from.waves
    :larger_waves => to.sizing == from.sizing and size(to) > size(from)
    :smaller_waves => to.sizing == from.sizing and size(to) < size(from)
    :longer_wait => from.waves > 1 and to.hours_between_waves > from.hours_between_waves
    :looser_inbox => is_tighter(from, to)
    :tighter_inbox => is_tighter(to, from)
    :more_seats => to.newcomer_share > from.newcomer_share
  }
}

spec fn size(it: Policy) -> Int {
  if it.sizing == :fixed { it.wave_size } else { it.aim }
}

// No limit is the loosest.
spec fn is_tighter(a: Policy, b: Policy) -> Bool {
  a.inbox_limit is some(limit) and (b.inbox_limit is not some(other) or limit < other)
}

// The policy with that slider pushed to its end, or none if it's there already or is disabled. The
// lead is never shown this policy. It's what proves that she can follow the advice.
fn Move.applied_to(self, current: Policy) -> Policy? {
  claim if result is some(next) { goes_further(self, current, next) }
  claim (result is not none) == can_follow(self, current)

  var next = current
  match self {
    :more_waves => next.waves = policy.wave_counts.most
    :fewer_waves => next.waves = policy.wave_counts.least
    :larger_waves if current.sizing == :fixed => next.wave_size = policy.wave_sizes.most
    :larger_waves => next.aim = policy.aims.most
    :smaller_waves if current.sizing == :fixed => next.wave_size = policy.wave_sizes.least
    :smaller_waves => next.aim = policy.aims.least
    :longer_wait if current.has_waits() => next.hours_between_waves = policy.gaps.most
    :longer_wait => return none
    :looser_inbox => next.inbox_limit = none
    :tighter_inbox => next.inbox_limit = policy.inbox_limits.least
    :more_seats => next.newcomer_share = policy.newcomer_shares.most
  }

  if next == current { none } else { next }
}

// The moves that would help, with the first to try first, and what they're for.
data Remedy { moves: [Move; 3], purpose: Text }

fn remedy(it: Measure, sum: Tally) -> Remedy {
  if it == :filled {
    Remedy {
      moves: [:more_waves, :larger_waves, :looser_inbox],
      purpose: "bring in more proposals",
    }
  } else if it == :unpaid or (it == :departures and sum.worn_out > sum.gave_up) {
    Remedy {
      moves: [:smaller_waves, :longer_wait, :fewer_waves],
      purpose: "ask for fewer proposals",
    }
  } else {
    Remedy { moves: [:tighter_inbox, :more_seats, :larger_waves], purpose: "spread the work" }
  }
}

fn Remedy.advised(self, current: Policy) -> List<Move> {
  // The report never advises a move that the controls don't allow.
  claim every move in result { can_follow(move, current) }

  // It names the first two that they do, or as many as there are.
  spec open = @moves.filter(move => can_follow(move, current))
  claim result == open[..min(2, open.size)]

  var allowed = @moves.filter(move => move.applied_to(current) is not none)
  allowed.truncate(2)
  allowed
}

// `current` is the policy in force at the year's end.
pub fn text(it: Measure, sum: Tally, current: Policy) -> Text {
  found = remedy(it, sum)
  labels = found.advised(current).map(move => move.label)
  if labels.is_empty() {
    // Other settings may still help, so this speaks only of the three.
    [first, second, third] = found.moves
    "These three moves are at their ends: {first.label}, {second.label} and {third.label}."
  } else {
    "To {found.purpose}, try {labels.join(" or ")}."
  }
}
