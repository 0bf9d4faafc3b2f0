// What to try next time, for a goal that was missed.
import ../console/policy { Policy }
import ./measure { Measure }
import ./tally { Tally }

table Move      | label: Str {
  more_waves    | "more waves"
  fewer_waves   | "fewer waves"
  larger_waves  | "larger waves"
  smaller_waves | "smaller waves"
  longer_wait   | "a longer wait between waves"
  looser_inbox  | "a looser inbox limit"
  tighter_inbox | "a tighter inbox limit"
  more_seats    | "more seats for newcomers"
}

// The lead can follow a piece of advice if there's a policy that goes further that way.
spec fn can_follow(move: Move, current: Policy) -> Bool {
  any next: Policy { goes_further(move, current, next) }
}

spec fn goes_further(move: Move, from: Policy, to: Policy) -> Bool {
  match move {
    :more_waves => to.waves > from.waves
    :fewer_waves => to.waves < from.waves
    :larger_waves => to.sizing == from.sizing and size(to) > size(from)
    :smaller_waves => to.sizing == from.sizing and size(to) < size(from)
    :longer_wait => from.waves > 1 and to.hours_between_waves > from.hours_between_waves
    :looser_inbox => is_tighter(from, to)
    :tighter_inbox => is_tighter(to, from)
    :more_seats => to.newcomer_share > from.newcomer_share
  }
}

spec fn size(it: Policy) -> Int {
  if it.sizing == :fixed { it.wave_size } else { it.aim }
}

// No limit is the loosest.
spec fn is_tighter(a: Policy, b: Policy) -> Bool {
  a.inbox_limit is some(limit) and (b.inbox_limit is not some(other) or limit < other)
}

fn moves(it: Measure, sum: Tally, current: Policy) -> List<Move> {
  // The report never advises a move that the controls don't allow.
  claim every move in result { can_follow(move, current) }

  match it {
    :filled => [:more_waves, :larger_waves]
    :unpaid => [:smaller_waves, :longer_wait]
    :concentration => [:tighter_inbox]
    :departures if sum.worn_out > sum.overlooked => [:smaller_waves]
    :departures => [:more_seats, :tighter_inbox]
  }
}

// `current` is the policy in force at the year's end.
pub fn text(it: Measure, sum: Tally, current: Policy) -> Text {
  "Try {moves(it, sum, current).map(move => move.label).join(" or ")}."
}

expect text(:departures, Tally { worn_out: 30, overlooked: 2 }, Policy {}).contains("smaller waves")
expect text(:departures, Tally { worn_out: 2, overlooked: 30 }, Policy {}).contains("newcomers")
