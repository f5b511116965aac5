// Compares the book with a plain model, in which each hold is a numbered ticket and its rank comes
// only from its number.
import ./basics { Day, JobId, PersonId }
import ./book { Book }
import ./fees
import ./fixtures { monday, small_book }

type Id = Int where 1 <= it <= 2
type Offset = Int where 0 <= it <= 3
type Verb = hold | hold_and_book | book | release
type Event = act(Verb, job: Id, person: Id, skipped: Offset?) | move(job: Id, days: List<Offset>)

type Ticket { job: Int, person: Int, day: Int, is_booked: Bool = false }

// Tickets are in the order in which they were taken. Job 1 is ours, and job 2 is outside.
type Model { tickets: List<Ticket> = [], days: List<List<Int>>, owed: Int = 0 }

const offsets: List<Int> = [0, 1, 2, 3]

fn Model.line(self, person: Int, day: Int) -> List<Ticket> {
  @tickets.filter(it => it.person == person and it.day == day)
}

fn Model.find(self, job: Int, person: Int, day: Int) -> Size? {
  @tickets.find_where(it => (it.job, it.person, it.day) == (job, person, day))
}

fn Model.act(edit self, verb: Verb, job: Int, person: Int, day: Int) {
  if not @days[job - 1].has(day) { return }
  if verb is :hold | :hold_and_book and @find(job, person, day) is none {
    @tickets.push(Ticket { job, person, day })
  }

  at = @find(job, person, day) else return
  if verb is :book | :hold_and_book and @line(person, day)[0].job == job {
    @tickets[at].is_booked = true
  }

  if verb is :release and @tickets.remove(at).is_booked and job == 1 {
    rate = if person == 1 { 600_00 } else { 450_00 }
    @owed += if day <= 1 { rate } else { rate / 2 }
  }
}

fn Model.move(edit self, job: Int, to: [Int]) {
  from = copy @days[job - 1]
  dropped = from.filter(day => not to.has(day))
  for person in [1, 2] {
    for i, day in to.filter(day => not from.has(day)) {
      needs: List<Int> = if i < dropped.size { [dropped[i]] } else { from }
      if needs.size > 0 and needs.all(it => @find(job, person, it) is not none) {
        @tickets.push(Ticket { job, person, day })
      }
    }

    for day in dropped { @act(:release, job, person, day) }
  }

  @days[job - 1] = to
}

fn play(event: Event, edit book: Book, edit model: Model) {
  match event {
    :act(verb, job, person, skipped) => {
      chosen = offsets.filter(day => skipped is not some(it) or it != day)
      (id, who, days) = (JobId(job), PersonId(person), as_days(chosen))
      if verb is :hold | :hold_and_book { book.act(id, who, days, :hold("Gaffer"), monday) }
      if verb is :book | :hold_and_book {
        book.act(id, who, days, :book(book.people[who].rate), monday)
      }

      if verb is :release { book.act(id, who, days, :release, monday) }
      for day in chosen { model.act(verb, job, person, day) }
    }
    :move(job, days) => {
      picked = days.map(day => Int(day))
      book.move_job(JobId(job), as_days(picked), monday)
      model.move(job, offsets.filter(day => picked.has(day)))
    }
  }
}

fn as_days(chosen: [Int]) -> List<Day> { chosen.map(offset => monday + offset) }

test "every line and the total of the fees match the model" (events: List<Event>) {
  var book = small_book(), model = Model { days: [[0, 1], offsets] }
  for event in events {
    play(event, edit book, edit model)
    expect fees.total(book.fees) == model.owed
    for person in [1, 2] {
      for day in offsets {
        holds = book.line(PersonId(person), monday + day).holds
        expect holds.map(it => (Int(it.job), it.is_booked()))
          == model.line(person, day).map(it => (it.job, it.is_booked))
      }
    }
  }
}
