import test_tabs { BrowserTab, open_tab }

test "each goal's third move comes up when an earlier one has run out" {
  expect text(:filled, Tally {}, Policy { waves: 4, inbox_limit: 6 })
    == "To bring in more proposals, try larger waves or a looser inbox limit."
  expect text(:unpaid, Tally {}, Policy { waves: 2, hours_between_waves: 48 })
    == "To ask for fewer proposals, try smaller waves or fewer waves."
  expect text(:concentration, Tally {}, Policy { newcomer_share: 50 })
    == "To spread the work, try a tighter inbox limit or larger waves."
}

test "when no move is left, the advice says only that those three are at their ends" {
  expect text(:filled, Tally {}, Policy { waves: 4, wave_size: 12 })
    == "These three moves are at their ends: more waves, larger waves and a looser inbox limit."
  expect text(:unpaid, Tally {}, Policy { sizing: :learned, aim: 25 })
    == "These three moves are at their ends: smaller waves, a longer wait between waves and fewer waves."
  expect text(:departures, Tally {}, Policy { wave_size: 12, newcomer_share: 50, inbox_limit: 1 })
    == "These three moves are at their ends: a tighter inbox limit, more seats for newcomers and larger waves."
}

test "departures call for fewer proposals only if more were worn out than gave up waiting" {
  (worn, tied) = (Tally { worn_out: 16, gave_up: 15 }, Tally { worn_out: 15, gave_up: 15 })
  expect text(:departures, worn, Policy {}) == "To ask for fewer proposals, try smaller waves."
  expect text(:departures, tied, Policy {})
    == "To spread the work, try a tighter inbox limit or more seats for newcomers."
  expect text(:concentration, worn, Policy {}) == text(:departures, tied, Policy {})
}

// The proof goes by the ranges in policy.stet, so this checks that the sliders end where they do.
test "a move is allowed just when its slider can go that way" with test_tabs {
  set_time_limit(120s)
  tab = open_tab("/")
  for people in [1, 2, 11, 12] {
    tab.type("People in a wave", "{people}")
    expect_sliders_agree(tab, Policy { wave_size: people })
  }

  tab.click("Console decides")
  for (aim, waves, hours, share, limit) in [
    (25, 2, 42, 0, 1),
    (50, 3, 48, 45, 2),
    (275, 4, 6, 50, 6),
    (300, 4, 48, 5, 7),
  ] {
    tab.type("Proposals to aim for", "{aim}")
    tab.type("Waves, at most", "{waves}")
    tab.type("Wait between waves", "{hours}")
    tab.type("Seats for newcomers", "{share}")
    tab.type("Inbox limit", "{limit}")
    expect_sliders_agree(tab, Policy {
      sizing: :learned,
      aim,
      waves,
      hours_between_waves: hours,
      newcomer_share: share,
      inbox_limit: if limit == 7 { none } else { limit },
    })
  }
}

fn expect_sliders_agree(tab: BrowserTab, current: Policy) {
  size_slider = if current.sizing == :fixed { "People in a wave" } else { "Proposals to aim for" }
  for move in Move.all {
    (slider, end) = match move {
      :more_waves => ("Waves, at most", "max")
      :fewer_waves => ("Waves, at most", "min")
      :larger_waves => (size_slider, "max")
      :smaller_waves => (size_slider, "min")
      :longer_wait => ("Wait between waves", "max")
      :looser_inbox => ("Inbox limit", "max")
      :tighter_inbox => ("Inbox limit", "min")
      :more_seats => ("Seats for newcomers", "max")
    }

    can_go = not tab.is_disabled(slider) and tab.attribute(slider, end) != tab.value(slider)
    expect (move.applied_to(current) is not none) == can_go
  }
}
