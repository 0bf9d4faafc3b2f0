// How evenly the work is spread, with a bar for each freelancer's hires.
import ../../figures/people { Person }
import ../charts/chart { Chart }
import ../charts/scale { Scale }
import ../marks { Mark }

pub view SpreadChart(everyone: [Person]) {
  live axis = Scale.holding(0, everyone.first()?.hires else 0)
  live half = people.winners_of_half(everyone.map(it => it.hires))

  <Chart id="spread" label="Hires for each freelancer" axis={@axis}>
    view caption() {
      <h3>"Who gets the work"</h3><small>"hires for each freelancer"</small>
    }
    for at, person in everyone {
      <Mark
        words="{person.name}: {person.hires}"
        place={at}
        class="bar {person.standing.name}"
        style.height="{@axis.percent(person.hires)}%"
      />
    }
    view finding() {
      <p class="finding">
        if @half == 0 {
          "Nobody has been hired yet."
        } else {
          "Half of the hires went to {@half.with_noun("person", "people")}. "
          "{everyone.count(it => it.hires == 0)} of the {everyone.size} got none."
        }
      </p>
    }
  </Chart>
}
