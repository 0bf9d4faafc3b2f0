// Who gets the work, who deserves it, and what the console knows about each person.
import ../../figures/people { Person }
import ../../figures/roster { Standing }
import ../../session
import ../charts/scale
import ../marks
import ./people_table { PeopleTable }
import ./talent_chart { TalentChart }

pub view PeopleTab() {
  live everyone = people.of(session.market, session.early_winners, session.period)

  <div class="tab-intro">
    <p>
      "Hires and unpaid hours are "
      if session.has_begun { "this year's." } else { "last December's." }
      " Ratings and reply chances are what the console has learned so far."
    </p>
    <ul class="key">
      for standing in Standing.all { <li class={standing.name}>{standing.label}</li> }
    </ul>
  </div>
  <div class="charts">
    <Spread everyone={@everyone}/>
    <TalentChart everyone={@everyone}/>
  </div>
  <PeopleTable everyone={@everyone}/>
}

view Spread(everyone: [Person]) {
  live axis = scale.Scale.holding(0, everyone.first()?.hires else 0)
  live half = people.winners_of_half(everyone.map(it => it.hires))

  <figure class="chart panel" id="spread">
    <figcaption><h3>"Who gets the work"</h3><small>"hires for each freelancer"</small></figcaption>
    <div
      class="plot"
      role="group"
      aria-label="Hires for each freelancer"
      tabindex="0"
      on.keydown={marks.walk(event, "#spread .bar")}
    >
      for tick in @axis.ticks() {
        <div class="tick" style.bottom="{@axis.percent(tick)}%"><span>"{tick}"</span></div>
      }
      for at, person in everyone {
        words = "{person.name}: {person.hires}"
        <div
          class="bar {person.standing.name}"
          style.height="{@axis.percent(person.hires)}%"
          role="img"
          aria-label={words}
          data-tip={words}
          data-place={at}
          tabindex="-1"
        ></div>
      }
    </div>
    <p class="finding">
      if @half == 0 {
        "Nobody has been hired yet."
      } else {
        "Half of the hires went to {@half.with_noun("person", "people")}. "
        "{everyone.count(it => it.hires == 0)} of the {everyone.size} got none."
      }
    </p>
  </figure>
}
