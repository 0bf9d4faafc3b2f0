// Answers "how many is enough?" by playing the whole year at each size of wave.
import ./console/policy { Policy }
import ./figures/tally { Tally }
import ./market/calendar
import ./simulation/world { World }

// The same policy at each stop of its size slider, smallest first.
pub fn sizes_of(base: Policy) -> List<Policy> {
  match base.sizing {
    :fixed => policy.wave_sizes.all().map(wave_size => Policy { ..base, wave_size })
    :learned => policy.aims.all().map(aim => Policy { ..base, aim })
  }
}

pub fn size_text(it: Policy) -> Text {
  match it.sizing {
    :fixed => "{it.wave_size}"
    :learned => policy.proposals_text(it.aim)
  }
}

pub fn play(seed: Int, chosen: Policy) -> Tally {
  // From January on, it runs on the chosen policy.
  claim before World.advance(world, given) { given == chosen or world.market.now < 0 }

  var world = World(seed)
  early_winners = tally.top_winners(world.market)
  while world.market.now < calendar.year { world.advance(chosen) }
  tally.of(world.market, early_winners, tally.whole_year)
}

expect sizes_of(Policy { sizing: :learned }).map(it => size_text(it)).join(" ")
  == "0.25 0.5 0.75 1 1.25 1.5 1.75 2 2.25 2.5 2.75 3"
