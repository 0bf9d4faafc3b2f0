// A row for all jobs, and one for each kind, beside the old habit's share filled.
import fields { Fields }
import icons { Icon }
import extra/data_table { column }
import ../../figures/breakdown { Kind }
import ../../figures/loss { Loss }
import ../../figures/measure { Measure }
import ../../session

data Row {
  kind: Text,
  closed: Text,
  filled: Text,
  habit: Text,
  unpaid: Text,
  too_few_free: Text,
  no_proposal: Text,
  none_chosen: Text,
  misses_goal: Bool,
}

Row is Fields

fn row_for(kind: Kind) -> Row {
  yours = breakdown.of(session.market, kind, session.period)
  habit = breakdown.of(session.current.untouched.market, kind, session.period)
  Row {
    kind: kind.label,
    closed: yours.closed.with_commas(),
    filled: yours.rate(:filled),
    habit: habit.rate(:filled),
    unpaid: yours.rate(:unpaid),
    too_few_free: yours.too_few_free.with_commas(),
    no_proposal: yours.no_proposal.with_commas(),
    none_chosen: yours.none_chosen.with_commas(),
    misses_goal: yours.misses_goal(),
  }
}

// Nothing can be sorted, since that would mix the groups.
fn figure(field: Str, label: Str) -> data_table.Column {
  column(field, label, sortable: false, numeric: true)
}

pub view KindsTable() {
  live rows = Kind.all.map(kind => row_for(kind))
  live columns = [
    column("kind", "Kind of job", sortable: false, cell_class: "wrap"),
    figure("closed", "Closed"),
    figure("filled", "Filled"),
    figure("habit", "Old habit filled"),
    figure("unpaid", "Unpaid per hire"),
    figure("too_few_free", Loss.too_few_free.label),
    figure("no_proposal", Loss.no_proposal.label),
    figure("none_chosen", Loss.none_chosen.label),
  ]
  live table = data_table.table(@rows, row => row.kind, @columns)

  <section class="kinds panel">
    <data_table.Table table={@table} label="Jobs by kind">
      view cell(row, field) {
        <span class="figure" class.kind={field == "kind"}>{@table.cell_text(row, field)}</span>
        if field == "kind" and row.misses_goal {
          " "
          <span class="missed"><Icon name={icons.x}/>"Off goal"</span>
        }
      }
    </data_table.Table>
    <p>
      "A row is marked if it misses the goal for jobs filled, which is {Measure.filled.goal_text()}."
    </p>
  </section>
}
