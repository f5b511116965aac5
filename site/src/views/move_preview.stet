// What a move would do, person by person.
import fields
import extra/data_table { column }
import ../clock
import ../rules/basics { Day, PersonId }
import ../rules/crew
import ../rules/diary { Spot }
import ../rules/effects { Effects, Kind, Shift }
import ../rules/fees
import ../rules/forecast
import ../rules/records { Job }
import ../rules/security { security }
import ../store
import ../words
import ./marks { Meter }

data Row { id: Int, name: Text, fee: Int }
Row is fields.Fields

pub view MovePreview(job: Job, days: [Day]) {
  live forecast = forecast.of_move(store.book, job.id, days, clock.today)
  live gaps = forecast.gaps_after_move(store.book, job.id, days, clock.today)
  live kept = job.days.filter(day => days.has(day))

  <section class="preview" aria-label="Preview">
    if not job.is_outside {
      <div class="totals">
        if days.any(day => day >= clock.today) {
          <div class="compare">
            <span class="eyebrow">"Now"</span>
            <Meter security={security(store.book, job, clock.today)}/>
            <span class="eyebrow">"After"</span>
            <Meter security={@forecast.security}/>
          </div>
        }
        <div>
          <span class="eyebrow">"Cancellation fees"</span>
          <p class="figure" class.danger={not @forecast.effects.fees.is_empty()}>
            {words.money(store.book, fees.total(@forecast.effects.fees))}
          </p>
        </div>
      </div>
    }
    if not @gaps.is_empty() {
      <div class="gaps danger">
        for gap in @gaps {
          <p>"Nobody is held as " <b>{gap.role}</b> " on {words.dates(gap.days)}."</p>
        }
      </div>
    }
    <People job={job} found={@forecast.effects}/>
    if not @kept.is_empty() {
      <p class="muted">"Every place and booking on {words.dates(@kept)} is kept."</p>
    }
  </section>
}

view People(job: Job, found: Effects) {
  live people = crew.held_by(store.book, job.id, none)
    .filter(person => found.shifts.any(it => it.person == person.id))
  live rows = @people.map(person => Row {
    id: Int(person.id),
    name: person.name,
    fee: fees.total(found.fees.filter(fee => fee.spot.person == person.id)),
  })

  live columns = [
    column("name", "Person", sortable: false, width: 140),
    column("loses", "Gives up", cell_class: "wrap", has_data: false),
    column("joins", "Joins as", cell_class: "wrap", has_data: false),
    column("fee", "Fee", sortable: false, hidden: job.is_outside, width: 100),
  ]
  live table = data_table.table(@rows, row => "{row.id}", @columns, is_paged: false)

  <data_table.Table table={@table} label="Changes" empty="No holds change.">
    view cell(row, field) {
      person = PersonId(row.id)
      match field {
        "name" => <b>{row.name}</b>
        "loses" => {
          for i, shift in shifts_of(found, person, :left) key i {
            <div class="loses">{place_and_days(shift)}</div>
          }
          for i, shift in shifts_of(found, person, :promoted) key i {
            <small class="promoted muted">
              "{words.job(store.book, shift.job)} moves up to {words.place(shift.to)}"
            </small>
          }
        }
        "joins" => {
          arrivals = shifts_of(found, person, :joined)
          if arrivals.is_empty() { <span class="muted">"No new day"</span> }
          for i, shift in arrivals key i { <Arrival shift={shift}/> }
        }
        else => if row.fee > 0 {
          <b class="fee danger">{words.money(store.book, row.fee)}</b>
        }
      }
    }
  </data_table.Table>
}

fn shifts_of(found: Effects, person: PersonId, kind: Kind) -> List<Shift> {
  found.of_kind(kind).filter(shift => shift.person == person)
}

fn place_and_days(shift: Shift) -> Text {
  "{words.place(if shift.to is :absent { shift.from } else { shift.to })}, {words.dates(shift.days)}"
}

view Arrival(shift: Shift) {
  taken = shift.days.filter(day => store.book.line(shift.person, day).is_booked())

  <div class="joins" class.success={shift.to == :held(1)} class.warning={shift.to != :held(1)}>
    {place_and_days(shift)}
  </div>
  if not taken.is_empty() {
    <small class="taken danger">"Booked elsewhere on {words.dates(taken)}"</small>
  }
}
