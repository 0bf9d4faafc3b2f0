// The trade-off between too few invitations and too many, for the policy as it stands.
import worker
import ../console/policy { Policy }
import ../figures/measure { Measure, goals_met }
import ../figures/tally { Tally }
import ../market/freelancer { Reason }
import ../rehearsal
import ../session
import ./charts/line_chart { Column, LineChart, Part }

// Each year that has been rehearsed, by its market and its policy, so that none is played twice.
var played = Map<(Int, Policy), Tally>()

live sizes = rehearsal.sizes_of(session.settings)

fn outcome(size: Policy) -> Tally? { @played.get((session.seed, size)) }

pub view RehearsalTab() {
  live done = @sizes.count(size => outcome(size) is not none)
  live axis_name = if session.settings.sizing == :fixed {
    "people in a wave"
  } else {
    "proposals aimed for"
  }

  task rehearse {
    restart on @sizes, session.seed

    // This waits for a slider that's being dragged to settle.
    await sleep(300ms)
    seed = session.seed
    for size in copy @sizes {
      if outcome(size) is not none { continue }
      result = await worker.run(() => rehearsal.play(seed, size))

      // If no worker could be started, the page does the work itself.
      @played[(seed, size)] = result else rehearsal.play(seed, size)
    }
  }

  <div class="tab-intro">
    <p role="status">
      if @done < @sizes.size {
        <span class="spinner"></span>
        " Playing year {@done + 1} of {@sizes.size}…"
      } else {
        "Each dot is a whole year of this market under your policy, with only the size of a wave changed."
      }
    </p>
    <ul class="key">
      <li class="waiting line dotted">"Goal"</li>
      <li class="shaded">"Your size"</li>
    </ul>
  </div>
  <div class="charts">
    for it in Measure.all {
      <LineChart
        measure={it}
        columns={columns()}
        note="by {@axis_name}"
        parts={if it == :departures { departures_by_reason() } else { [] }}
      />
    }
  </div>
  <section class="choices panel">
    <h2 class="eyebrow">"Goals met, by {@axis_name}. Press one to use it."</h2>
    <div>
      for at, size in @sizes key at { <Choice size={size}/> }
    </div>
  </section>
}

view Choice(size: Policy) {
  label = rehearsal.size_text(size)
  met = outcome(size).map(sum => goals_met(sum))

  <button
    class.best={met == Measure.all.size}
    aria-pressed={size == session.settings}
    disabled={session.is_over}
    on.click={session.adopt(size)}
  >
    <b>{label}</b>
    <small>
      if met is some(count) { " {count} of {Measure.all.size}" } else { " …" }
    </small>
  </button>
}

fn columns() -> List<Column> {
  @sizes.map(size => Column {
    label: rehearsal.size_text(size),
    title: "At {rehearsal.size_text(size)}",
    yours: outcome(size),
    is_marked: size == session.settings,
  })
}

fn departures_by_reason() -> List<Part> {
  Reason.all.map(reason => Part {
    name: reason.name,
    label: reason.label,
    values: @sizes.map(size => measure.departures_for(reason, try outcome(size))),
  })
}
