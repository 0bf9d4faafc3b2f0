// Years of the simulation, played as far as a test needs.
import ../console/policy { Policy }
import ../market/market { Market }
import ./world { World }

// A policy that meets all four goals in market 1.
pub const careful = Policy {
  sizing: :learned,
  aim: 125,
  waves: 4,
  newcomer_share: 20,
  inbox_limit: 1,
  reply_weight: 20,
}

// January 1 is day 0.
pub fn world_on(day: Int, chosen: Policy = Policy {}, seed: Int = 1) -> World {
  var world = World(seed)
  while world.market.now < day * 24 { world.advance(chosen) }
  world
}

pub fn market_on(day: Int, chosen: Policy = Policy {}, seed: Int = 1) -> Market {
  world_on(day, chosen, seed).market
}
