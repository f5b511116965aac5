// What a change did, found by comparing the book before and after it. A preview makes the change
// on a copy and compares in the same way, so it can't disagree with the real thing.
import ./basics { Day, JobId, PersonId }
import ./book { Book }
import ./fees { Fee }
import ./line { Line }
import ./merge { Merge }

// Where a job is in a line. The first hold has rank 1.
pub type Place = absent | booked | held(rank: Int)

pub fn place_in(line: Line, job: JobId) -> Place {
  index = line.place_of(job) else return :absent
  if line.holds[index].is_booked() { :booked } else { :held(index + 1) }
}

// One job's place with one person changed in the same way on each of these days.
pub data Shift { job: JobId, person: PersonId, from: Place, to: Place, days: List<Day> }

pub type Kind = left | joined | booked | promoted | gave_way

pub fn Shift.kind(self) -> Kind {
  match (@from, @to) {
    (_, :absent) => :left
    (:absent, _) => :joined
    (_, :booked) => :booked
    (:held(was), :held(now)) if now < was => :promoted
    else => :gave_way
  }
}

// `fees` are the new ones, and `credits` the earlier ones that are no longer owed.
pub data Effects { shifts: List<Shift>, fees: List<Fee>, credits: List<Fee> }

pub fn Effects.of_kind(self, kind: Kind) -> List<Shift> {
  @shifts.filter(shift => shift.kind() == kind)
}

pub fn between(before: Book, after: Book) -> Effects {
  // Each fee keeps its place in the list, and new ones go at the end.
  new_fees = after.fees[before.fees.size..]
  var credits = List<Fee>()
  for i, fee in before.fees {
    if after.fees[i].is_credited and not fee.is_credited { credits.push(after.fees[i]) }
  }

  Effects { shifts: shifts_between(before, after), fees: new_fees, credits }
}

fn shifts_between(before: Book, after: Book) -> List<Shift> {
  new_spots = after.diary.lines.keys().filter(spot => not before.diary.lines.has(spot))
  spots = (before.diary.lines.keys() + new_spots).sorted_by(spot => (Int(spot.person), spot.day))
  var shifts = Map<Shift, List<Day>>()
  for spot in spots {
    (was, now) = (before.diary.at(spot), after.diary.at(spot))
    for job in Set.of((was.holds + now.holds).map(hold => hold.job)) {
      (from, to) = (place_in(was, job), place_in(now, job))
      if from == to { continue }
      shifts.get_or_insert(Shift { job, person: spot.person, from, to, days: [] }, [])
        .push(spot.day)
    }
  }

  shifts.map((shift, days) => Shift { ..shift, days })
}

// The holds that a merge would put further back, on days when both entries have a line.
pub fn places_lost_in(book: Book, merge: Merge) -> List<Shift> {
  require book.can_merge(merge)

  var shifts = Map<Shift, List<Day>>()
  for day in book.diary.days_of(merge.from).keys().sorted() {
    (kept, other) = (book.line(merge.into, day), book.line(merge.from, day))
    merged = kept.merged(other)
    for hold in merged.holds {
      from = place_in(if kept.has(hold.job) { kept } else { other }, hold.job)
      to = place_in(merged, hold.job)
      if from == to { continue }
      shifts.get_or_insert(Shift { job: hold.job, person: merge.into, from, to, days: [] }, [])
        .push(day)
    }
  }

  shifts.map((shift, days) => Shift { ..shift, days })
}
