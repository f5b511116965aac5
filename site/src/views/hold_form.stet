// Places a hold, and shows beforehand where in each line it will land.
import locale
import ../clock
import ../dialogs { HoldDraft }
import ../holds { HeldDays }
import ../names
import ../rules/basics { Day, JobId, PersonId }
import ../rules/crew
import ../rules/diary { Spot }
import ../rules/records { Job, Person }
import ../store
import ../words
import ./marks { LineOfHolds }
import ./modal { FormFooter, Modal }
import ./name_field { NameField }
import ./outside_hold { OutsideHold }

pub view HoldForm(draft: HoldDraft) {
  // With no job, the hold is for an outside one that isn't in the book yet.
  var job_id: Int? = draft.job.map(id => Int(id))
  var person_id: Int? = draft.person.map(id => Int(id))
  live job = if @job_id is some(id) { store.book.jobs.get(JobId(id)) } else { none }
  live person = if @person_id is some(id) { store.book.people.get(PersonId(id)) } else { none }

  <Modal title="Add a hold">
    <div class="stack">
      <label>
        "For"
        <select value={edit @job_id}>
          for choice in crew.coming_jobs(store.book, clock.today) {
            <option value={Int(choice.id)}>
              "{choice.name()}, {words.full_dates(choice.days, clock.today)}"
            </option>
          }
          <option value="">"A new outside job"</option>
        </select>
      </label>
      <label>
        "Person"
        <select value={edit @person_id}>
          <option value="">"Choose someone"</option>
          for choice in likeliest_first(draft.role) {
            <option value={Int(choice.id)}>
              {words.facts([choice.name, choice.role, availability(choice, @job)])}
            </option>
          }
        </select>
      </label>
      if @job is some(chosen) {
        <HoldDays
          key={(@job_id, @person_id)}
          job={chosen}
          person={@person}
          first_role={draft.role}
        />
      } else {
        <OutsideHold key={draft.day} person={@person} first_day={draft.day}/>
      }
    </div>
  </Modal>
}

fn likeliest_first(role: Str?) -> List<Person> {
  var people = store.book.people.values()
  locale.sort_by(edit people, person => person.name)
  people.sorted_by(person => person.role != role)
}

fn availability(person: Person, job: Job?) -> Text {
  wanted = job else return ""
  lines = wanted.days_from(clock.today).map(day => store.book.line(person.id, day))
  if lines.any(line => line.has(wanted.id)) { return "on this job" }
  if lines.any(line => line.is_booked()) { return "booked elsewhere" }
  if lines.all(line => line.holds.is_empty()) { "free" } else { "held elsewhere" }
}

view HoldDays(job: Job, person: Person?, first_role: Str?) {
  var typed_role: Text = first_role else (person?.role else "")

  // Until a day is ticked or unticked by hand, it follows whether the role is needed then.
  var ticks = Map<Day, Bool>()
  live known_roles = names.roles_for(store.book, job)
  live role: Text = if job.is_outside { "" } else { names.as_known(@typed_role, @known_roles) }
  live open = person.map(
    it => HeldDays { job: job.id, person: it.id, days: job.days }.from(clock.today)
      .only(line => not line.has(job.id))
  )
  live days = (@open?.days else []).filter(day => ticked_or_needed(@ticks, job, @role, day))
  var problem: Text? = none

  fn save() {
    if @open is not some(held) {
      @problem = "Choose someone to hold."
    } else if @role.is_empty() and not job.is_outside {
      @problem = "Say which role the hold is for."
    } else if @days.is_empty() {
      @problem = "Tick at least one day that isn't held yet."
    } else if holds.place(HeldDays { ..held, days: @days }, @role) {
      dialogs.close()
    }
  }

  <form on.submit={save()} on.input={@problem = none}>
    if person is some(who) {
      if not job.is_outside {
        <NameField label="Role" text={edit @typed_role} known={@known_roles}/>
      }
      <ul class="day-lines">
        for day in job.days_from(clock.today) {
          line = store.book.line(who.id, day)
          <li>
            <label>
              <input
                type="checkbox"
                checked={line.has(job.id) or @days.has(day)}
                disabled={line.has(job.id)}
                on.change={@ticks[day] = checked}
              />
              {words.weekday_and_date(day)}
            </label>
            <LineOfHolds line={if @days.has(day) { line.joined(job.id, @role) } else { line }}/>
          </li>
        }
      </ul>
    }
    <FormFooter submit="Place hold" problem={@problem}/>
  </form>
}

fn ticked_or_needed(ticks: Map<Day, Bool>, job: Job, role: Str, day: Day) -> Bool {
  ticks.get(day) else (job.role(role)?.days_off.has(day) != true)
}
