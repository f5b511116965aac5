// Histories in which a few people are booked and canceled again and again. In the busy ones the
// lines are so long that a shoot seldom gets back to the front.
import random { Rng }
import ./basics { JobId }
import ./crew
import ./fees { Terms }
import ./histories { Event, JobNumber, Offset, PersonNumber, after_each_event }
import ./model { all_jobs }

pub fn fickle_history(seed: Int) -> List<Event> {
  var rng = random.new(seed), events = List<Event>()
  for _ in 0..40 { events.push(draw_event(edit rng)) }
  events
}

fn draw_event(edit rng: Rng) -> Event {
  job: JobNumber = if rng.chance(0.5) { 1 } else { 2 + rng.below(2) }
  person: PersonNumber = 1 + rng.below(2)
  var days = List<Offset>()
  for offset in 0..3 {
    if rng.chance(0.5) { days.push(offset) }
  }

  match rng.below(16) {
    0..=4 => :act(:hold_and_book(:gaffer), job, person, days)
    5 => :act(:hold(:gaffer), job, person, days)
    6 => :act(:book, job, person, days)
    7..=11 => :act(:release, job, person, days)
    12 => :move(job, days)
    13 => :set_rate(person, rng.below(3) * 400_00)
    14 => :set_terms(Terms { part_within: rng.below(9), part_percent: 33 })
    else => :set_date(rng.below(12) - 9)
  }
}

test "a shoot owes at most one fee for a person's day, and none while it's booked" (seed: Int) {
  after_each_event(fickle_history(seed), pair => {
    for fee in pair.book.fees {
      alike = pair.book.fees.filter(it => (it.job, it.spot) == (fee.job, fee.spot))
      is_booked = pair.book.diary.at(fee.spot).hold_of(fee.job)?.booked_rate is not none
      owed = fees.total(alike)
      expect owed == 0 or (not is_booked and owed == alike.last()?.amount)
    }
  })
}

test "the fees that are credited, and each job's sum, match the model" (seed: Int) {
  after_each_event(fickle_history(seed), pair => {
    pair.compare()
    for job in all_jobs {
      expect crew.fees_so_far(pair.book, JobId(job))
        == pair.model.owed().filter(it => it.job == job).sum(it => it.amount)
    }
  })
}
