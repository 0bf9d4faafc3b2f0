// What the page ought to show, worked out from a market's history without the page's own sums.
import ../console/policy { Policy }
import ../market/market { Market }
import ../simulation/world { World }

// A policy that meets all four goals in market 1.
pub const careful = Policy {
  sizing: :learned,
  aim: 125,
  waves: 4,
  newcomer_share: 20,
  inbox_limit: 1,
  reply_weight: 20,
}

pub fn market_on(day: Int, chosen: Policy = Policy {}, seed: Int = 1) -> Market {
  var world = World(seed)
  while world.market.now < day * 24 { world.advance(chosen) }
  world.market
}

pub fn early_winners(market: Market) -> List<Int> {
  wins = List.filled_by(
    market.people.size,
    id => market.jobs.count(job => job.winner == id and (job.closed_at else 0) < 0),
  )
  List.filled_by(wins.size, id => Int(id)).sorted_by(id => -wins[id])[..10].list()
}

// The four figures, from the start of one day to the start of another.
pub fn figures(market: Market, from: Int, to: Int) -> List<Text> {
  closed = market.jobs.filter(job => job.closed_at is some(at) and from * 24 <= at < to * 24)
  winners = closed.filter_map(job => job.winner)
  early = early_winners(market)
  unpaid =
    closed.sum(job => job.invitations.count(it => it.status == :unpaid) * job.brief.proposal_hours)
  left = market.people.count(it => it.departure is some(gone) and from * 24 <= gone.at < to * 24)
  [
    "{ratio(100 * winners.size, closed.size)}%",
    "{ratio(unpaid, winners.size)} h",
    "{ratio(100 * winners.count(id => early.has(id)), winners.size)}%",
    "{left}",
  ]
}

// The same, as a chart's tip gives them.
pub fn tips(market: Market, from: Int, to: Int) -> List<Text> {
  left = market.people.filter_map(it => it.departure).filter(it => from * 24 <= it.at < to * 24)
  worn_out = left.count(it => it.reason == :worn_out)
  var all = figures(market, from, to)
  all[3] += " ({worn_out} worn out, {left.size - worn_out} gave up waiting)"
  all
}

fn ratio(part: Int, whole: Int) -> Text {
  ((10.0 * F64(part) / F64(whole)).round() / 10.0).to_fixed(1)
}
