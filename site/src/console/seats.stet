// Fills a wave's seats from a list of candidates.
import ../market/invitation { Pick, Seat, Target }
import ./candidate { Candidate, is_in_order, lists_each_once, may_precede }
import ./fairness { is_full }
import ./policy { NewcomerShare, Policy, largest_wave }

// At the newcomers' turn, the seat is reserved for the free one who has waited longest, if there is
// one. Any other seat goes to the next in line: by rank while free people last, and then as an
// extra seat. `seats_taken` counts every invitation so far, to any job.
pub fn fill_seats(
  ranked: [Candidate],
  policy: Policy,
  target: Target,
  seats_taken: Int,
) -> List<Pick> {
  proved require is_in_order(ranked) and lists_each_once(ranked)

  // A wave stops growing once it's full, and not before, unless it runs out of people.
  claim result.size <= 12
  claim is_full(result, target) or every it in ranked { is_seated(result, it) }
  claim result.is_empty() or not is_full(result[..result.size - 1], target)

  claim every at, pick in result {
    any it in ranked { deserves(it, pick, ranked, result[..at]) }
  }

  claim keeps_turns(result, ranked, policy, seats_taken)

  var queue: List<Candidate> = copy ranked, picks = List<Pick>()
  while not queue.is_empty() and not is_enough(picks, target) {
    invariant every it in queue { ranked.has(it) and not is_seated(picks, it) }
    invariant every it in ranked { queue.has(it) or is_seated(picks, it) }
    invariant is_in_order(queue) and lists_each_once(queue)
    invariant every at, pick in picks {
      any it in ranked { deserves(it, pick, ranked, picks[..at]) }
    }

    // So far, a seat has been reserved at each of the newcomers' turns, if one was free.
    invariant keeps_turns(picks, ranked, policy, seats_taken)

    is_kept = is_reserved(seats_taken + picks.size, policy.newcomer_share)
    newcomer = if is_kept { next_newcomer(queue) } else { none }
    chosen = queue.remove(newcomer else 0)
    seat: Seat = if newcomer is not none {
      :reserved
    } else if chosen.is_free {
      :ranked
    } else {
      :extra
    }

    picks.push(Pick { person: chosen.person, seat, chance: chosen.chance })
  }

  picks
}

pub fn is_enough(picks: [Pick], target: Target) -> Bool {
  picks.size >= largest_wave or match target {
    :people(count) => picks.size >= count
    :proposals(aim) => picks.sum(pick => pick.chance) >= aim
  }
}

// Seats are numbered across all jobs, so a share of 10% is kept even when waves have only three.
fn is_reserved(seat: Int, share: NewcomerShare) -> Bool {
  (seat + 1) * share / 100 > seat * share / 100
}

fn next_newcomer(queue: [Candidate]) -> Size? {
  claim (result is none) == every it in queue { not it.may_take_reserved_seat() }
  claim if result is some(at) {
    at < queue.size and queue[at].may_take_reserved_seat() and every it in queue {
      not it.may_take_reserved_seat() or queue[at].idle_since <= it.idle_since
    }
  }

  idle_since = try queue.filter(it => it.may_take_reserved_seat()).map(it => it.idle_since).min()
  queue.find_where(it => it.may_take_reserved_seat() and it.idle_since == idle_since)
}

spec fn is_seated(picks: [Pick], it: Candidate) -> Bool {
  any pick in picks { pick.person == it.person }
}

spec fn keeps_turns(picks: [Pick], ranked: [Candidate], policy: Policy, seats_taken: Int) -> Bool {
  every at, pick in picks {
    (pick.seat == :reserved)
      == (fairness.is_newcomers_turn(seats_taken + at, policy) and any it in ranked {
        it.may_take_reserved_seat() and not is_seated(picks[..at], it)
      })
  }
}

// The pick is this candidate's, and nobody who was still without a seat had a better right to it.
spec fn deserves(it: Candidate, pick: Pick, ranked: [Candidate], earlier: [Pick]) -> Bool {
  it.person == pick.person
    and it.chance == pick.chance
    and not is_seated(earlier, it)
    and (pick.seat == :extra) == not it.is_free
    and (pick.seat != :reserved or it.is_newcomer)
    and every other in ranked {
      is_seated(earlier, other) or match pick.seat {
        :ranked | :extra => may_precede(it, other)
        :reserved => not other.may_take_reserved_seat() or it.idle_since <= other.idle_since
      }
    }
}
