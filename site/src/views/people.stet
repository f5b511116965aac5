// The register of freelancers.
import avatar { Avatar }
import fields
import icons { Icon }
import extra/data_table { DataTable, column }
import ../clock
import ../dialogs
import ../rules/basics { PersonId }
import ../rules/crew
import ../rules/records { Person }
import ../store
import ../words
import ./layout { Layout }

data Row { id: Int, name: Text, role: Text, contact: Text, rate: Int, booked: Int, held: Int }
Row is fields.Fields

fn row_for(person: Person) -> Row {
  (booked, held) = crew.days_booked_and_held(store.book, person.id, clock.today)
  Row {
    id: Int(person.id),
    name: person.name,
    role: person.role,
    contact: person.contact,
    rate: person.rate,
    booked,
    held,
  }
}

view People() at "/crew" in Layout {
  live rows = store.book.people.values().map(person => row_for(person))
  live columns = [
    column("name", "Name"),
    column("role", "Role", filter: true),
    column("contact", "Contact"),
    column("rate", "Day rate", searchable: false),
    column("booked", "Days booked", searchable: false),
    column("held", "Days on hold", searchable: false),
    data_table.actions_column("Edit"),
  ]
  live table = data_table.table(@rows, row => "{row.id}", @columns, default_sort: "name")

  <title>"Crew · Crew Holds Book"</title>
  <header class="heading">
    <hgroup><h1>"Crew"</h1><p>"Days are counted from today, for any company."</p></hgroup>
    <button class="primary end" on.click={dialogs.open(:new_person)}>
      <Icon name={icons.plus}/>"Add person"
    </button>
  </header>
  <div class="card">
    <DataTable table={@table} label="Crew" empty="Add the freelancers that you work with.">
      view cell(row, field) {
        match field {
          "name" => <span class="row"><Avatar name={row.name}/><b>{row.name}</b></span>
          "rate" => "{words.money(store.book, row.rate)}"
          "actions" => <button
            class="icon ghost"
            aria-label="Edit {row.name}"
            on.click={dialogs.open(:edit_person(PersonId(row.id)))}
          >
            <Icon name={icons.pencil}/>
          </button>
          else => "{@table.cell_text(row, field)}"
        }
      }
    </DataTable>
  </div>
}
