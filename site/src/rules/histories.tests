// Plays the same events on the book and on the model, and compares the two after each one.
import random { Rng }
import time
import ./basics { Cents, Day, JobId, PersonId }
import ./book { Book }
import ./diary { Step }
import ./fees { Terms }
import ./fixtures { monday, small_book }
import ./merge { Merge }
import ./model { Debt, Model, Post, Ticket, all_days, all_jobs, all_people }
import ./records { Person }

pub const start = time.parse("2027-03-01T00:00:00Z") else panic("a valid time")

pub type JobNumber = Int where 1 <= it <= 4
pub type PersonNumber = Int where 1 <= it <= 3
pub type Offset = Int where 0 <= it <= 4
pub type Today = Int where -9 <= it <= 5
pub type Hours = Int where 1 <= it <= 3
pub type Trade = gaffer | grip

pub type Verb =
  | hold(Trade)
  | hold_and_book(Trade)
  | book
  | release
  | challenge(Hours)
  | withdraw
  | give_way

pub type Event =
  | act(Verb, job: JobNumber, person: PersonNumber, skipped: List<Offset>)
  | move(job: JobNumber, days: List<Offset>)
  | set_needed(job: JobNumber, Trade, day: Offset, is_needed: Bool)
  | remove_role(job: JobNumber, Trade)
  | set_rate(person: PersonNumber, Cents)
  | set_terms(Terms)
  | set_date(Today)
  | merge(from: PersonNumber, into: PersonNumber)

pub data Pair { book: Book, model: Model }

pub fn Pair.new() -> Pair {
  var book = small_book()
  _ = book.add_person("Cy", "Grip", 333_33)
  _ = book.add_job("Market", "Juno", as_days([0, 1, 2]))
  _ = book.add_job("", "Moth", as_days(all_days), is_outside: true)
  days: List<List<Int>> = [[0, 1], [0, 1, 2, 3], [0, 1, 2], all_days]
  rates = [600_00, 450_00, 333_33]
  model = Model {
    days: Map.of(all_jobs, job => (job, days[job - 1])),
    rates: Map.of(all_people, person => (person, rates[person - 1])),
  }

  Pair { book, model }
}

pub fn as_days(offsets: [Int]) -> List<Day> { offsets.map(offset => monday + offset) }

pub fn as_offsets(days: [Day]) -> List<Int> { days.map(day => day - monday) }

pub fn Pair.today(self) -> Day { monday + @model.today }

pub fn Pair.play(edit self, event: Event) {
  match event {
    :act(_, _, person, _) | :set_rate(person, _) if not @model.rates.has(person) => {}
    :act(verb, job, person, skipped) =>
      @act(verb, job, person, all_days.filter(day => not skipped.any(it => it == day)))
    :move(job, days) => {
      picked = days.map(day => Int(day))
      @book.move_job(JobId(job), as_days(picked), @today())
      @model.move(job, all_days.filter(day => picked.has(day)))
    }
    :set_needed(job, trade, day, is_needed) => {
      @book.set_needed(JobId(job), trade.name, monday + day, is_needed)
      @model.set_needed(job, trade.name, day, is_needed)
    }
    :remove_role(job, trade) => {
      @book.remove_role(JobId(job), trade.name)
      @model.remove_role(job, trade.name)
    }
    :set_rate(person, rate) => {
      @book.update_person(Person { ..@book.people[PersonId(person)], rate })
      @model.rates[person] = rate
    }
    :set_terms(terms) => {
      @book.terms = terms
      @model.full_within = terms.full_within
      @model.part_within = terms.part_within
      @model.part_percent = terms.part_percent
    }
    :set_date(today) => @model.today = today
    :merge(from, into) => {
      @book.merge_people(Merge { from: PersonId(from), into: PersonId(into) })
      @model.merge(from, into)
    }
  }
}

fn Pair.act(edit self, verb: Verb, job: Int, person: Int, days: [Int]) {
  step: Step = match verb {
    :hold(trade) | :hold_and_book(trade) => :hold(trade.name)
    :book => :book(@book.people[PersonId(person)].rate)
    :release => :release
    :challenge(hours) => :challenge(start + 1h * hours)
    :withdraw => :withdraw
    :give_way => :give_way
  }

  @book.act(JobId(job), PersonId(person), as_days(days), step, @today())
  for day in days {
    match verb {
      :hold(trade) | :hold_and_book(trade) => @model.hold(job, person, day, trade.name)
      :book => @model.book(job, person, day)
      :release => @model.release(job, person, day)
      :challenge(hours) => @model.challenge(job, person, day, hours)
      :withdraw => @model.withdraw(job, person, day)
      :give_way => @model.give_way(job, person, day)
    }
  }

  if verb is :hold_and_book(_) { @act(:book, job, person, days) }
}

pub fn Pair.compare(self) {
  expect Map.of(@book.people.values(), it => (Int(it.id), Int(it.rate))) == @model.rates
  for person in all_people { @compare_lines(person) }
  for job in all_jobs { @compare_job(job) }

  // The fees of one change may come in any order.
  debts = @book.fees.map(fee => Debt {
    job: Int(fee.job),
    person: Int(fee.spot.person),
    day: fee.spot.day - monday,
    canceled_on: fee.canceled_on - monday,
    amount: fee.amount,
    is_credited: fee.is_credited,
  })

  expect debts.sorted_by(it => (it.person, it.day))
    == @model.debts.sorted_by(it => (it.person, it.day))
  expect fees.total(@book.fees) == @model.owed().sum(it => it.amount)
}

fn Pair.compare_lines(self, person: Int) {
  for day in all_days {
    line = @book.line(PersonId(person), monday + day)
    tickets = line.holds.map(it => Ticket {
      job: Int(it.job),
      person,
      day,
      role: it.role,
      booked_rate: it.booked_rate.map(rate => Int(rate)),
    })

    expect tickets == @model.line(person, day)
    expect line.deadline == @model.dispute(person, day).map(it => start + 1h * it.due_in_hours)
  }
}

fn Pair.compare_job(self, job: Int) {
  found = @book.jobs[JobId(job)]
  expect as_offsets(found.days) == @model.days[job]
  expect found.roles.map(it => (it.name, as_offsets(it.days_off).sorted()))
    == @model.posts.filter(it => it.job == job).map(it => (it.role, it.days_off.sorted()))
}

pub fn after_each_event(events: [Event], check: fn(Pair)) {
  var pair = Pair()
  for event in events {
    pair.play(event)
    check(pair)
  }
}

test "every line, challenge, role and fee matches the model" (events: List<Event>) {
  after_each_event(events, pair => pair.compare())
}

// Generated lists are short, and seldom build up a line. These histories are long, and favor holds,
// most of all on the first person.
pub fn busy_history(seed: Int) -> List<Event> {
  var rng = random.new(seed), events = List<Event>()
  for _ in 0..100 { events.push(draw_event(edit rng)) }
  events
}

fn draw_event(edit rng: Rng) -> Event {
  job: JobNumber = 1 + rng.below(4)
  person: PersonNumber = if rng.chance(0.4) { 1 } else { 1 + rng.below(3) }
  day: Offset = rng.below(5)
  trade = Trade.all[rng.below(2)]
  var days = List<Offset>()
  for offset in 0..5 {
    if rng.chance(0.6) { days.push(offset) }
  }

  skipped: List<Offset> = if rng.chance(0.5) { days } else { [] }
  match rng.below(32) {
    0..=9 => :act(:hold(trade), job, person, skipped)
    10 => :act(:hold_and_book(trade), job, person, skipped)
    11 | 12 => :act(:book, job, person, skipped)
    13 | 14 => :act(:release, job, person, skipped)
    15..=18 => :act(:challenge(1 + rng.below(3)), job, person, skipped)
    19 => :act(:withdraw, job, person, skipped)
    20..=22 => :act(:give_way, job, person, skipped)
    23 | 24 => :move(job, days)
    25 | 26 => :set_needed(job, trade, day, rng.chance(0.3))
    27 => :remove_role(job, trade)
    28 => :set_rate(person, rng.below(1000_00))
    29 => :set_terms(Terms { full_within: day, part_within: rng.below(9), part_percent: 33 })
    else => :set_date(rng.below(10) - 4)
  }
}

test "a long and busy history matches the model" (seed: Int) {
  after_each_event(busy_history(seed), pair => pair.compare())
}

fn every_choice_of(days: [Offset]) -> List<List<Offset>> {
  var choices: List<List<Offset>> = [[]]
  for day in days { choices += choices.map(chosen => chosen + [day]) }
  choices
}

// A history seldom takes away a role's last day, so this tries them all.
test "days off match the model after every move within four days, on every date" {
  (from, today) = (each(every_choice_of([0, 1, 2, 3])), each(0..=4))
  for days_off in every_choice_of(from) {
    var before = Pair()
    before.play(:set_date(today))
    before.play(:act(:hold(:gaffer), 1, 1, []))
    before.play(:move(1, from))
    for day in days_off { before.play(:set_needed(1, :gaffer, day, false)) }
    for to in every_choice_of([0, 1, 2, 3]) {
      var after = copy before
      after.play(:move(1, to))
      after.compare()
    }
  }
}

type Sight =
  | giving_way_behind_a_challenge
  | challenge_ended_by_a_move
  | second_hold_in_another_role_moved
  | day_off_moved
  | day_added_for_a_role_with_a_day_off
  | part_fee
  | fee_for_a_day_that_is_over
  | fee_at_an_old_rate

fn Sight.is_in(self, event: Event, before: Model, after: Model) -> Bool {
  new_debts = after.debts[before.debts.size..]
  canceled = before.tickets.filter(
    ticket => new_debts.any(
      it => (it.job, it.person, it.day) == (ticket.job, ticket.person, ticket.day)
    )
  )

  match (self, event) {
    (:giving_way_behind_a_challenge, :act(:give_way, ..)) =>
      after.disputes.any(it => after.line(it.person, it.day) != before.line(it.person, it.day))
    (:challenge_ended_by_a_move, :move(..)) => after.disputes.size < before.disputes.size
    (:second_hold_in_another_role_moved, :move(job, _)) => before.tickets.any(it => {
      before.line(it.person, it.day)[0].role != it.role
        and it.job == job
        and not after.days[job].has(it.day)
        and after.tickets.any(new => new.person == it.person and not before.tickets.has(new))
    })
    (:day_off_moved, :move(job, _)) =>
      after.posts.any(it => it.job == job and it.days_off.any(day => not before.days[job].has(day)))
    (:day_added_for_a_role_with_a_day_off, :move(job, _)) => after.days[job].size
        > before.days[job].size
      and before.posts.any(it => it.job == job and not it.days_off.is_empty())
    (:part_fee, _) => canceled.any(it => before.fee(it) != it.booked_rate)
    (:fee_for_a_day_that_is_over, _) => canceled.any(it => it.day < before.today)
    (:fee_at_an_old_rate, _) => canceled.any(it => it.booked_rate != before.rates[it.person])
    else => false
  }
}

test "the busy histories reach the cases that are hard to come by" {
  var unseen: List<Sight> = Sight.all
  for seed in 0..60 {
    var pair = Pair()
    for event in busy_history(seed) {
      before = copy pair.model
      pair.play(event)
      pair.compare()
      unseen.retain(sight => not sight.is_in(event, before, pair.model))
    }
  }

  expect unseen == []
}
