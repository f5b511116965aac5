// What a coordinator can do with a job's hold on someone.
import locale
import widgets/dialog
import widgets/toasts
import ./asking
import ./clock
import ./rules/basics { Day, JobId, PersonId }
import ./rules/crew
import ./rules/diary { Spot, Step, spots_for }
import ./rules/fees
import ./rules/line { Line }
import ./rules/records { Job, Person }
import ./rules/security { standing_in }
import ./store
import ./words

// Some days of one job's hold on one person.
pub data HeldDays { job: JobId, person: PersonId, days: List<Day> }

pub fn HeldDays.only(self, keeps: fn(Line) -> Bool) -> HeldDays {
  days = @days.filter(day => keeps(store.book.line(@person, day)))
  HeldDays { ..self, days }
}

pub fn HeldDays.from(self, first: Day) -> HeldDays {
  HeldDays { ..self, days: @days.filter(day => day >= first) }
}

pub fn HeldDays.fee(self) -> Int {
  fees.total(store.book.fees_for(@job, spots_for(@person, @days), clock.today))
}

fn take_step(held: HeldDays, step: Step, verb: Str) -> ignorable Bool {
  summary = "{words.job(store.book, held.job)} {verb} {words.person(store.book, held.person)}"
  store.change(summary, it => it.act(held.job, held.person, held.days, step, clock.today))
}

pub fn place(held: HeldDays, role: Str) -> Bool { take_step(held, :hold(role), "put a hold on") }

pub fn book(held: HeldDays) {
  rate = store.book.people.get(held.person)?.rate else return
  take_step(held, :book(rate), "booked")
}

// When a job confirms, every role that has a clear first hold is booked in one step. It asks again
// if any of those people's details or days have changed.
pub action book_crew(job: Job) {
  skip if running

  answer = await asking.until_settled(
    ready_now(job.id),
    (ready, _) => await agrees_to_book(job.title, ready),
    _ => ready_now(job.id),
  )

  match answer {
    :yes(ready) => store.change("{job.title} booked its first holds", it => {
      for (person, days) in ready {
        it.act(job.id, person.id, days, :book(person.rate), clock.today)
      }
    })
    :no => {}
    :gone => toasts.show("{job.title} has no first holds left to book.")
  }
}

// It's none if there's nobody to book.
fn ready_now(id: JobId) -> List<(Person, List<Day>)>? {
  ready = crew.ready_to_book(store.book, try store.book.jobs.get(id), clock.today)
  if ready.is_empty() { none } else { ready }
}

fn agrees_to_book(title: Str, ready: [(Person, List<Day>)]) -> Bool {
  who = locale.list(ready.map(((person, _)) => person.name))
  pay = ready.sum(((person, days)) => person.rate * days.size)
  detail = "This books {who}, for {words.money(store.book, pay)}."
  await dialog.confirm("Confirm {title}?", detail: detail, accept: "Book them")
}

pub fn challenge(held: HeldDays, deadline: Moment) {
  take_step(held, :challenge(deadline), "challenged for")
}

pub fn withdraw(held: HeldDays) { take_step(held, :withdraw, "withdrew its challenge for") }

pub fn give_way(held: HeldDays) { take_step(held, :give_way, "gave way on") }

// All that the question about canceling a booking says.
data Cancellation { name: Text, days: List<Day>, fee: Int }

// It's none if none of these days is booked.
fn HeldDays.cancellation(self) -> Cancellation? {
  days = @only(line => standing_in(line, @job) is :booked).days
  if days.is_empty() { return none }
  Cancellation { name: words.person(store.book, @person), days, fee: @fee() }
}

// It's none unless a day that was asked about is still booked. If only other days are, that's
// another booking, which nobody has chosen to cancel.
fn HeldDays.left_of(self, asked: Cancellation) -> Cancellation? {
  left = try @cancellation()
  if left.days.any(day => asked.days.has(day)) { left } else { none }
}

// A tentative hold goes at once, since that's free and can be undone. A booking is asked about.
pub action release(held: HeldDays) {
  skip if running

  match held.cancellation() {
    none => let_go(held)
    some(booking) => await ask_to_cancel(held, booking)
  }
}

fn let_go(held: HeldDays) { take_step(held, :release, "released") }

// It asks again if the name, the booked days or the fee has changed.
fn ask_to_cancel(held: HeldDays, booking: Cancellation) {
  answer = await asking.until_settled(
    booking,
    (asked, _) => await agrees_to_cancel(asked),
    asked => held.left_of(asked),
  )

  match answer {
    :yes(_) => let_go(held)
    :no => {}
    :gone => toasts.show(
      "Nothing was canceled, since that booking is no longer in the book.",
      kind: :warning,
    )
  }
}

fn agrees_to_cancel(asked: Cancellation) -> Bool {
  title = "Cancel {asked.name}'s booking?"
  detail = "It's for {words.dates(asked.days)}. {words.cost(store.book, asked.fee)}"
  await dialog.confirm(
    title,
    detail: detail,
    accept: "Cancel booking",
    decline: "Keep it",
    is_destructive: true,
  )
}
