// What a coordinator can do with a job's hold on someone.
import locale
import widgets/dialog
import widgets/toasts
import ./clock
import ./rules/basics { Day, JobId, PersonId }
import ./rules/crew
import ./rules/diary { Spot, Step, spots_for }
import ./rules/fees
import ./rules/line { Line }
import ./rules/records { Job, Person }
import ./rules/security { standing_in }
import ./store
import ./words

// Some days of one job's hold on one person.
pub data HeldDays { job: JobId, person: PersonId, days: List<Day> }

pub fn HeldDays.only(self, keeps: fn(Line) -> Bool) -> HeldDays {
  days = @days.filter(day => keeps(store.book.line(@person, day)))
  HeldDays { ..self, days }
}

pub fn HeldDays.from(self, first: Day) -> HeldDays {
  HeldDays { ..self, days: @days.filter(day => day >= first) }
}

pub fn HeldDays.fee(self) -> Int {
  fees.total(store.book.fees_for(@job, spots_for(@person, @days), clock.today))
}

fn take_step(held: HeldDays, step: Step, verb: Str) -> ignorable Bool {
  summary = "{words.job(store.book, held.job)} {verb} {words.person(store.book, held.person)}"
  store.change(summary, it => it.act(held.job, held.person, held.days, step, clock.today))
}

pub fn place(held: HeldDays, role: Str) -> Bool { take_step(held, :hold(role), "put a hold on") }

pub fn book(held: HeldDays) {
  rate = store.book.people.get(held.person)?.rate else return
  take_step(held, :book(rate), "booked")
}

// When a job confirms, every role that has a clear first hold is booked in one step.
pub action book_crew(job: Job) {
  skip if running

  var ready = ready_now(job.id)
  while not ready.is_empty() {
    if not await agrees_to_book(job.title, ready) { return }

    // Midnight or another tab may have changed the choice while the question was open.
    store.catch_up()
    agreed = replace(edit ready, ready_now(job.id))
    if ready != agreed { continue }
    store.change("{job.title} booked its first holds", it => {
      for (person, days) in agreed {
        it.act(job.id, person.id, days, :book(person.rate), clock.today)
      }
    })

    return
  }

  toasts.show("{job.title} has no first holds left to book.")
}

fn ready_now(id: JobId) -> List<(Person, List<Day>)> {
  job = store.book.jobs.get(id) else return []
  crew.ready_to_book(store.book, job, clock.today)
}

fn agrees_to_book(title: Str, ready: [(Person, List<Day>)]) -> Bool {
  who = locale.list(ready.map(((person, _)) => person.name))
  pay = ready.sum(((person, days)) => person.rate * days.size)
  detail = "This books {who}, for {words.money(store.book, pay)}."
  await dialog.confirm("Confirm {title}?", detail: detail, accept: "Book them")
}

pub fn challenge(held: HeldDays, deadline: Moment) {
  take_step(held, :challenge(deadline), "challenged for")
}

pub fn withdraw(held: HeldDays) { take_step(held, :withdraw, "withdrew its challenge for") }

pub fn give_way(held: HeldDays) { take_step(held, :give_way, "gave way on") }

// All that the question about canceling a booking says.
data Cancellation { name: Text, days: List<Day>, fee: Int }

// It's none if none of these days is booked.
fn HeldDays.cancellation(self) -> Cancellation? {
  days = @only(line => standing_in(line, @job) is :booked).days
  if days.is_empty() { return none }
  Cancellation { name: words.person(store.book, @person), days, fee: @fee() }
}

// A tentative hold goes at once, since that's free and can be undone. A booking is asked about.
pub action release(held: HeldDays) {
  skip if running

  var latest = held.cancellation()
  while latest is some(asked) {
    if not await agrees_to_cancel(asked) { return }

    // Midnight or another tab may have changed the days or the fee while the question was open.
    store.catch_up()
    agreed = copy asked
    latest = held.cancellation()
    if latest == agreed { break }
    if not (latest is some(left) and left.days.any(day => agreed.days.has(day))) {
      toasts.show(
        "Nothing was canceled, since that booking is no longer in the book.",
        kind: :warning,
      )
      return
    }
  }

  take_step(held, :release, "released")
}

fn agrees_to_cancel(asked: Cancellation) -> Bool {
  title = "Cancel {asked.name}'s booking?"
  detail = "It's for {words.dates(asked.days)}. {words.cost(store.book, asked.fee)}"
  await dialog.confirm(
    title,
    detail: detail,
    accept: "Cancel booking",
    decline: "Keep it",
    is_destructive: true,
  )
}
