// One measure along a row of columns, such as months. The lines stretch to any width, so the
// words and dots are HTML on top of them.
import ../../figures/measure { Measure }
import ../../figures/tally { Tally }
import ../marks { Mark }
import ./chart { Chart }
import ./scale { Scale }

// `habit` is what to compare with. A marked column is shaded. An unfinished one has hollow dots,
// and the lines that lead to it are faint.
pub data Column {
  label: Text,
  title: Text,
  yours: Tally? = none,
  habit: Tally? = none,
  is_marked: Bool = false,
  is_unfinished: Bool = false,
}

// A part of the measure's total, which has a line of its own and a place in the key. `name` is its
// class, and it has a value for each column, in tenths as the measure does.
pub data Part { key name: Literal, label: Text, values: List<Int?> }

pub view LineChart(measure: Measure, columns: [Column], note: Str, parts: [Part] = []) {
  live yours = columns.map(it => measure.of(try it.yours))
  live habit = columns.map(it => measure.of(try it.habit))
  live axis = axis_for(measure, (@yours + @habit).filter_map(it => it))

  <Chart id="chart-{measure.name}" label="{measure.label}, {note}" axis={@axis}>
    view caption() {
      <h3>{measure.label}</h3>
      <small>{note}</small>
      if not parts.is_empty() {
        <ul class="key">
          <li class="yours">"Total"</li>
          for part in parts { <li class={part.name}>{part.label}</li> }
        </ul>
      }
    }
    view tick_text(tick) { {measure.brief(tick)} }
    <div class="goal-line" style.bottom="{@axis.percent(measure.goal)}%"></div>
    <svg viewBox="0 0 {columns.size} 100" preserveAspectRatio="none" aria-hidden="true">
      for part in parts {
        <polyline class={part.name} points={points(part.values, @axis)}/>
      }
      if columns.any(it => it.is_unfinished) {
        <polyline class="habit faint" points={points(@habit, @axis)}/>
        <polyline class="yours faint" points={points(@yours, @axis)}/>
      }
      <polyline class="habit" points={points(finished(@habit, columns), @axis)}/>
      <polyline class="yours" points={points(finished(@yours, columns), @axis)}/>
    </svg>
    for at, column in columns key at {
      <Mark
        words={describe(measure, column)}
        place={at}
        class="column"
        class.marked={column.is_marked}
        class.unfinished={column.is_unfinished}
      >
        for part in parts {
          value = part.values[at] else continue
          <i class={part.name} style.bottom="{@axis.percent(value)}%"></i>
        }
        if @habit[at] is some(value) {
          <i class="habit" style.bottom="{@axis.percent(value)}%"></i>
        }
        if @yours[at] is some(value) {
          <i class="yours" style.bottom="{@axis.percent(value)}%"></i>
        }
        <span>{column.label}</span>
      </Mark>
    }
  </Chart>
}

// The share of jobs filled stays high, so its axis needn't reach down to zero.
fn axis_for(measure: Measure, values: [Int]) -> Scale {
  smallest = if measure == :filled { min(values.min() else 800, 800) } else { 0 }
  largest = if measure == :filled { 1000 } else { max(values.max() else 0, measure.goal) }
  Scale.holding(smallest, largest, least_step: 10)
}

fn finished(values: [Int?], columns: [Column]) -> List<Int?> {
  List.filled_by(values.size, at => if columns[at].is_unfinished { none } else { values[at] })
}

fn points(values: [Int?], axis: Scale) -> Text {
  var pairs = List<Text>()
  for at, value in values {
    if value is some(known) {
      pairs.push("{at}.5,{(100.0 - axis.percent(known)).to_fixed(1)}")
    }
  }

  pairs.join(" ")
}

fn describe(measure: Measure, column: Column) -> Text {
  title = if column.is_unfinished { "{column.title} so far" } else { column.title }
  yours = column.yours else return "{title}: {measure.show(none)}"
  own = "{title}: {measure.show_with_reasons(yours)}"
  habit = measure.of(column.habit else return own) else return own
  "{own}, old habit {measure.show(habit)}"
}

expect points([some(50), none, some(200)], Scale { step: 50, top: 200 }) == "0.5,75.0 2.5,0.0"
