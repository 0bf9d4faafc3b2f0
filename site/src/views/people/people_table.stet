import extra/data_table { DataTable, FilterOption, column }
import ../../figures/people { Person }
import ../../figures/roster { Standing }

pub view PeopleTable(everyone: List<Person>) {
  live columns = [
    column("name", "Freelancer"),
    column("skills", "Skills"),
    column("standing", "Standing", options: Standing.all.map(it => FilterOption {
      value: it.name,
      label: it.label,
    })),
    column("status", "Booked"),
    column("inbox", "Inbox"),
    column("chance", "Reply chance", also_shows: ["written.chance"]),
    column("rating", "Rating", also_shows: ["written.rating"]),
    column("reviews", "Reviews"),
    column("hires", "Hires"),
    column("unpaid_hours", "Unpaid", also_shows: ["written.unpaid_hours"]),
  ]
  live table = data_table.table(everyone, person => "{person.id}", @columns)

  <section class="roster panel">
    <DataTable table={@table} label="Freelancers">
      view cell(person, field) {
        match field {
          "standing" => <span class="standing {person.standing.name}">{person.standing.label}</span>
          "chance" => "{person.written.chance}"
          "rating" => "{person.written.rating}"
          "unpaid_hours" => "{person.written.unpaid_hours}"
          else => "{@table.cell_text(person, field)}"
        }
      }
    </DataTable>
  </section>
}
