import test_tabs { css, open_tab }
import ../../simulation/fixtures { market_on }
import ../../year { Diary }
import ../saves { open_save }
import ../steps { finish_year }

with test_tabs

test "a seat shows its person's inbox and recent hires, and pointing at it lights their threads" {
  tab = open_tab("/")
  market = market_on(0)
  inboxes = List.filled_by(
    market.people.size,
    id => market.jobs.count(job => job.has(id, :waiting) or job.has(id, :proposed)),
  )
  inbox = inboxes.max() else 0
  id = inboxes.find(inbox) else panic("nobody is here")
  hires = market.jobs.count(job => job.winner == id and (job.closed_at else 0) >= -720)
  (person, seat) = (market.people[id], ".seat:nth-child({id + 1} of .seat)")
  expect inbox > 1 and hires > 1 and hires != inbox
  expect tab.attribute(css(seat), "data-tip")
    == "{person.profile.name}, {person.profile.skills.label()}. {inbox} open invitations, "
      + "{person.jobs_in_hand} of {person.profile.capacity} slots in use, {hires} hires in 30 days."
  expect tab.attribute(css("{seat} line"), "y2") == "{-11 - 3 * hires}"
  expect tab.attribute(css("{seat} .halo"), "r") == "{4 + 2 * inbox}"
  expect tab.count(css(".seat.full:not(.gone)"))
    == market.people.count(it => it.jobs_in_hand == it.profile.capacity)

  // Each of the threads that stay lit ends at that seat.
  tab.hover(css(seat))
  lit = ".thread:is(.waiting, .proposed):not(.dimmed)"
  end = polar(ring_radius, layout.seats(market)[id])
  expect tab.count(css(lit)) == inbox
  expect tab.count(css("{lit}[d$=' {end.x} {end.y}']")) == inbox
}

test "the seat of somebody who has left says why" {
  set_time_limit(120s)
  tab = open_tab("/")
  finish_year(tab)
  for words in [
    "Wen Sato, Writing + Video. Left, worn out.",
    "Nico Petrov, Video. Left, overlooked.",
  ] {
    expect tab.count(css(".seat[data-tip='{words}']")) == 1
  }

  expect tab.count(css(".seat.gone")) == 57
  expect tab.count(css(".seat[data-tip$='Left, worn out.']")) == 8
}

test "an open job shows its count of proposals, and a click on it tells its story" {
  tab = open_tab("/")
  open = market_on(0).jobs.filter(job => job.closed_at is none).reversed()
  expect tab.texts(css(".job text")) == open.map(job => "{job.count(:proposed)}")
  tab.click(css(".job:nth-child(1 of .job)"))
  expect tab.texts(css(".story h2")) == [open[0].brief.title]
}

test "on a busy day, no job is hidden under another" {
  tab = open_save(Diary { now: 1710 })
  places = List.filled_by(
    tab.count(css(".job-row")),
    at => tab.attribute(css(".job:nth-child({at + 1} of .job)"), "transform"),
  )
  expect Set.of(places).size == places.size
}
