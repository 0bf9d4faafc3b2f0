// Who gets the work, who deserves it, and what the console knows about each person.
import ../../figures/people
import ../../figures/roster { Standing }
import ../../session
import ./people_table { PeopleTable }
import ./spread_chart { SpreadChart }
import ./talent_chart { TalentChart }

pub view PeopleTab() {
  live everyone = people.of(session.market, session.early_winners, session.period)

  <div class="tab-intro">
    <p>
      "Hires and unpaid hours are "
      if session.has_begun { "this year's." } else { "last December's." }
      " Ratings and reply chances are what the console has learned so far."
    </p>
    <ul class="key">
      for standing in Standing.all { <li class={standing.name}>{standing.label}</li> }
    </ul>
  </div>
  <div class="charts">
    <SpreadChart everyone={@everyone}/>
    <TalentChart everyone={@everyone}/>
  </div>
  <PeopleTable everyone={@everyone}/>
}
