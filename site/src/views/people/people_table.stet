import extra/data_table { DataTable, FilterOption, column }
import ../../figures/people { Person }
import ../../figures/roster { Standing }

pub view PeopleTable(everyone: List<Person>) {
  live columns = [
    column("name", "Freelancer"),
    column("skills", "Skills"),
    column("standing", "Standing", options: Standing.all.map(it => FilterOption {
      value: it.name,
      label: it.label,
    })),
    column("status", "Booked"),
    column("inbox", "Inbox"),
    column("chance", "Reply chance"),
    column("rating", "Rating"),
    column("reviews", "Reviews"),
    column("hires", "Hires"),
    column("unpaid_hours", "Unpaid"),
  ]
  live table = data_table.table(everyone, person => "{person.id}", @columns)

  <section class="roster panel">
    <DataTable table={@table} label="Freelancers">
      view cell(person, field) {
        match field {
          "standing" => <span class="standing {person.standing.name}">{person.standing.label}</span>
          "chance" => "{person.chance}%"
          "rating" => "{people.stars_text(person.rating)}"
          "unpaid_hours" => "{person.unpaid_hours} h"
          else => "{@table.cell_text(person, field)}"
        }
      }
    </DataTable>
  </section>
}
