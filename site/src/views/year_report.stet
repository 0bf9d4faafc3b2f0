// The report that opens when the year ends, and the button that opens it again.
import icons { Icon }
import widgets/dialog
import ../figures/advice
import ../figures/measure { Measure, goals_met }
import ../figures/verdict
import ../session
import ../year { Seed }

pub view YearReport() {
  var is_open = true
  live met = goals_met(session.totals)

  <button class="primary" on.click={@is_open = true}>
    <Icon name={icons.scroll_text}/>
    "Year's report"
  </button>
  if @is_open {
    <dialog.Dialog class="report" aria-label="Report on the year" on.close={@is_open = false}>
      <p class="eyebrow">"Market {session.seed}: {@met} of {Measure.all.size} goals met"</p>
      <h2>{verdict.headline(@met)}</h2>
      <ul>
        for it in Measure.all { <Finding measure={it}/> }
      </ul>
      <footer>
        <button class="ghost" autofocus on.click={@is_open = false}>"Look around"</button>
        <button on.click={session.start_over(Seed.of(session.seed + 1) else 1)}>
          "Next market"
        </button>
        <button class="primary" on.click={session.start_over(session.seed)}>
          "Try this market again"
        </button>
      </footer>
    </dialog.Dialog>
  }
}

view Finding(measure: Measure) {
  is_met = measure.is_met(session.totals)

  <li class.met={is_met}>
    <span class="mark" role="img" aria-label={if is_met { "Met" } else { "Missed" }}>
      <Icon name={if is_met { icons.check } else { icons.x }}/>
    </span>
    <div>
      <h3>{measure.label} <small>" goal: {measure.goal_text()}"</small></h3>
      <p class="detail">{verdict.detail(measure, session.totals)}</p>
      if not is_met {
        <p class="advice">{advice.text(measure, session.totals, session.settings)}</p>
      }
    </div>
    <div class="score">
      <b>{measure.show(measure.of(session.totals))}</b>
      <small>"old habit {measure.show(measure.of(session.untouched_totals))}"</small>
    </div>
  </li>
}
