// Hires against quality, as the console sees it or as it really is. No other view shows talent.
import ../../figures/people { Person, stars_text }
import ../../session
import ../charts/chart { Chart }
import ../charts/scale { Scale }
import ../marks { Mark }

// It runs from 2.5 to 5 stars, unless somebody is outside that.
fn axis_holding(stars: [Int]) -> Scale {
  // Everybody has a place of their own on the axis.
  claim every it in stars { result.bottom <= it <= result.top }

  Scale.holding(min(stars.min() else 250, 250), max(stars.max() else 500, 500))
}

// People at least this good, in hundredths of a star, count as talented.
const talented = 420

fn talent(person: Person) -> Int { session.current.world.crowd.reveal_talent(person.id) }

pub view TalentChart(everyone: [Person]) {
  var is_revealed = false
  live axis = Scale.holding(0, everyone.first()?.hires else 0)
  live gifted = everyone.filter(it => talent(it) >= talented)
  live stars_axis = axis_holding(everyone.map(it => stars_of(it)))

  fn stars_of(person: Person) -> Int {
    if @is_revealed { talent(person) } else { person.rating }
  }

  <Chart id="talent" label="Hires by stars" axis={@axis}>
    view caption() {
      <h3>
        if @is_revealed { "Hires by true talent" } else { "Hires by the console's rating" }
      </h3>
      <label>
        <input type="checkbox" role="switch" checked={edit @is_revealed}/>"Reveal hidden talent"
      </label>
    }
    for tick in @stars_axis.ticks() {
      <span class="stars" style.left="{@stars_axis.percent(tick)}%">"{F64(tick) / 100.0} ★"</span>
    }
    for person in everyone.sorted_by(it => it.id) {
      stars = stars_of(person)
      <Mark
        words="{person.name}: {stars_text(stars)} stars, {person.hires.with_noun("hire", "hires")}"
        place={stars}
        class="point {person.standing.name}"
        class.gone={not person.is_here}
        style.left="{@stars_axis.percent(stars)}%"
        style.bottom="{@axis.percent(person.hires)}%"
      />
    }
    view finding() {
      <p class="finding">
        if @is_revealed {
          "{@gifted.size} people deserve {stars_text(talented)} stars or more. "
          "Of those, {@gifted.count(it => it.hires == 0)} got no work and {@gifted.count(it => not it.is_here)} left."
        } else {
          "Anyone with no reviews is guessed at 3.5 stars. Hollow dots have left."
        }
      </p>
    }
  </Chart>
}
