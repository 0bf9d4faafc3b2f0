// The four figures for the year so far, each against its goal and against the old habit.
import icons { Icon }
import ../figures/measure { Measure }
import ../session

pub view Scoreboard() {
  <section class="scoreboard" aria-labelledby="scoreboard-title">
    <h2 id="scoreboard-title" class="eyebrow">
      if not session.has_begun {
        "Last December, before you took over"
      } else if session.is_over {
        "Your year"
      } else {
        "Your year so far"
      }
    </h2>
    <div class="tiles">
      for measure in Measure.all { <Tile measure={measure}/> }
    </div>
  </section>
}

view Tile(measure: Measure) {
  live is_met = measure.is_met(session.totals)
  live is_judged = session.has_begun and measure.of(session.totals) is not none

  // The other measures are rates, so a month of them can be set beside a year's goal.
  is_count = measure == :departures

  <article class="tile panel">
    <h3 tabindex="0" data-tip={measure.meaning}>{measure.label}</h3>
    <p class="figures">
      <strong class="value">{measure.show(measure.of(session.totals))}</strong>
      if session.has_begun {
        <span class="habit">"old habit {measure.show(measure.of(session.untouched_totals))}"</span>
      } else if is_count {
        <span class="period">"in December alone"</span>
      }
    </p>
    <p class="goal" class.met={@is_judged and @is_met} class.missed={@is_judged and not @is_met}>
      <Icon
        name={if not @is_judged { icons.flag } else if @is_met { icons.check } else { icons.x }}
      />
      if not @is_judged { "Goal" } else if @is_met { "Within goal" } else { "Off goal" }
      ": {measure.goal_text()}"
      if is_count { " for the whole year" }
    </p>
  </article>
}
