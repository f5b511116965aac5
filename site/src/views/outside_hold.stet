// Records "another company has me on those days" in one go: the job, and its hold.
import unicode
import ../clock
import ../dialogs
import ../names
import ../rules/basics { Day }
import ../rules/records { Person }
import ../store
import ./day_picker { DayPicker }
import ./modal { FormFooter }
import ./name_field { NameField }

pub view OutsideHold(person: Person?, first_day: Day?) {
  var company = ""
  var days: List<Day> = if first_day is some(day) { [day] } else { [] }
  var is_booked = false
  var was_sent = false
  live name: Text = unicode.trim(@company)
  live problem: Text? = if person is none {
    "Choose someone to hold."
  } else if @name.is_empty() {
    "Say which company it is."
  } else if @days.is_empty() {
    "Pick at least one day."
  } else if @is_booked and @days.any(day => is_held(person, day)) {
    "Another job is ahead on those days, so this can only be a hold for now."
  } else {
    none
  }

  fn save() {
    @was_sent = true
    who = person else return
    if @problem is not none { return }
    summary = "{@name} {if @is_booked { "booked" } else { "put a hold on" }} {who.name}"
    is_done = store.change(summary, it => {
      job = it.add_job("", @name, @days, is_outside: true)
      it.act(job, who.id, @days, :hold(""), clock.today)
      if @is_booked { it.act(job, who.id, @days, :book(who.rate), clock.today) }
    })

    if is_done { dialogs.close() }
  }

  <form on.submit={save()}>
    <NameField label="Company" text={edit @company} known={names.companies(store.book, true)}/>
    <DayPicker picked={edit @days}/>
    <label><input type="checkbox" checked={edit @is_booked}/>"It's already a firm booking"</label>
    <FormFooter submit="Place hold" problem={if @was_sent { @problem } else { none }}/>
  </form>
}

fn is_held(person: Person?, day: Day) -> Bool {
  person is some(who) and not store.book.line(who.id, day).holds.is_empty()
}
