// Each measure month by month, beside the old habit's, and a log of the policy's changes.
import ../console/policy
import ../figures/measure { Measure }
import ../figures/months { Month }
import ../market/calendar
import ../session
import ./charts/line_chart { Column, LineChart }

pub view MonthsTab() {
  live begun = months.begun(session.current)

  <div class="tab-intro">
    <p>
      if @begun.is_empty() { "Nothing is charted until you start the year. " }
      "The old habit keeps running in a copy of the market, with the same jobs, people and luck."
    </p>
    <ul class="key">
      <li class="yours line">"You"</li>
      <li class="habit line dashed">"Old habit"</li>
      <li class="waiting line dotted">"Goal"</li>
      <li class="yours hollow">"Unfinished month"</li>
      <li class="shaded">"Policy changed"</li>
    </ul>
  </div>
  <div class="charts">
    for it in Measure.all {
      <LineChart
        measure={it}
        columns={columns(it, @begun)}
        note={if it == :departures { "since January" } else { "each month" }}
      />
    }
  </div>
  <section class="changes panel">
    <h2 class="eyebrow">"Your changes"</h2>
    if session.current.changes.is_empty() {
      <p class="muted">"None yet, so the old habit stands: {policy.old_habit.describe()}"</p>
    }
    <dl>
      for change in session.current.daily_changes() key change.at {
        <dt>{calendar.date(change.at)}</dt>
        <dd>{change.policy.describe()}</dd>
      }
    </dl>
  </section>
}

fn columns(it: Measure, begun: [Month]) -> List<Column> {
  List.filled_by(calendar.months_a_year, index => {
    blank = Column {
      label: calendar.short_month_name(index),
      title: calendar.month_name(index),
      is_marked: months.has_change(session.current, index),
    }

    month = begun.get(index) else return blank
    figures = month.figures_for(it)
    Column { ..blank, yours: figures.yours, habit: figures.habit, is_unfinished: not month.is_over }
  })
}
