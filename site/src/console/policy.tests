import ../market/market { Market }
import ../market/samples { post }

fn target(chosen: Policy, days: Int, proposal_hours: Int) -> Target {
  var market = Market(0)
  id = post(edit market, proposal_hours: proposal_hours, days: days)
  chosen.target_for(market.jobs[id].brief)
}

test "each percentage scales its own kind of job, and they multiply before they're rounded" {
  chosen = Policy { rush_scale: 150, long_scale: 50 }
  expect [1, 2, 3].map(hours => target(chosen, 2, hours)) == [:people(11), :people(11), :people(5)]
  days = each(3, 4)
  expect [1, 2, 3].map(hours => target(chosen, days, hours)) == [:people(7), :people(7), :people(4)]
}

test "a scaled number stays within 1 to 12" {
  expect target(Policy { rush_scale: 200 }, 2, 1) == :people(12)
  expect target(Policy { wave_size: 1, long_scale: 25 }, 4, 3) == :people(1)
  expect target(Policy { wave_size: 12, rush_scale: 300, long_scale: 25 }, 2, 3) == :people(9)
}

test "a scaled aim is rounded to hundredths, and may pass its slider's ends" {
  learned = Policy { sizing: :learned }
  expect target(Policy { ..learned, aim: 125, rush_scale: 175, long_scale: 75 }, 2, 3)
    == :proposals(164)
  expect target(Policy { ..learned, aim: 25, long_scale: 25 }, 3, 3) == :proposals(6)
  expect target(Policy { ..learned, aim: 25, long_scale: 50 }, 3, 3) == :proposals(13)
  expect target(Policy { ..learned, aim: 300, rush_scale: 300 }, 2, 1) == :proposals(900)
}

test "a policy's description names the percentages that are in use" {
  expect Policy { rush_scale: 150, long_scale: 50 }.describe()
    == "One wave of 7 people. Ranked by reviews. Rush jobs at 150%. Long proposals at 50%."
}
