// What the page ought to show, worked out from a market's history without the page's own sums.
import ../market/market { Market }

pub fn early_winners(market: Market) -> List<Int> {
  wins = List.filled_by(
    market.people.size,
    id => market.jobs.count(job => job.winner == id and (job.closed_at else 0) < 0),
  )
  List.filled_by(wins.size, id => Int(id)).sorted_by(id => -wins[id])[..10].list()
}

// The four figures, from the start of one day to the start of another.
pub fn figures(market: Market, from: Int, to: Int) -> List<Text> {
  closed = market.jobs.filter(job => job.closed_at is some(at) and from * 24 <= at < to * 24)
  winners = closed.filter_map(job => job.winner)
  early = early_winners(market)
  unpaid =
    closed.sum(job => job.invitations.count(it => it.status == :unpaid) * job.brief.proposal_hours)
  left = market.people.count(it => it.departure is some(gone) and from * 24 <= gone.at < to * 24)
  [
    "{ratio(100 * winners.size, closed.size)}%",
    "{ratio(unpaid, winners.size)} h",
    "{ratio(100 * winners.count(id => early.has(id)), winners.size)}%",
    "{left}",
  ]
}

// The same, as a chart's tip gives them.
pub fn figures_with_reasons(market: Market, from: Int, to: Int) -> List<Text> {
  left = market.people.filter_map(it => it.departure).filter(it => from * 24 <= it.at < to * 24)
  worn_out = left.count(it => it.reason == :worn_out)
  var all = figures(market, from, to)
  all[3] += " ({worn_out} worn out, {left.size - worn_out} gave up waiting)"
  all
}

fn ratio(part: Int, whole: Int) -> Text {
  ((10.0 * F64(part) / F64(whole)).round() / 10.0).to_fixed(1)
}
