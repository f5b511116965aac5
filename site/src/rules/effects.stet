// What a change did, found by comparing the book before and after it. A move's preview makes the
// move on a copy and compares in the same way, so it can't disagree with the real thing. A merge
// can't be compared like that, so merging.stet works it out beforehand, with `places_lost_in`.
import ./basics { Day, JobId, PersonId }
import ./book { Book }
import ./diary { Spot }
import ./fees { Fee }
import ./line { Line }
import ./merge { Merge }

// Where any job is in a line. The first hold has rank 1. Unlike news.stet's `Tie`, it has no role
// or rate, so that days which only differ in those make one shift, and one sentence in the log.
pub type Place = absent | booked | held(rank: Int)

pub fn place_in(line: Line, job: JobId) -> Place {
  index = line.place_of(job) else return :absent
  if line.holds[index].is_booked() { :booked } else { :held(index + 1) }
}

// One job's place with one person changed in the same way on each of these days.
pub data Shift { job: JobId, person: PersonId, from: Place, to: Place, days: List<Day> }

// The log gives a change's shifts in this order.
pub type Kind = left | joined | booked | promoted | dropped_back

pub fn Shift.kind(self) -> Kind {
  match (@from, @to) {
    (_, :absent) => :left
    (:absent, _) => :joined
    (_, :booked) => :booked
    (:held(was), :held(now)) if now < was => :promoted
    else => :dropped_back
  }
}

// `fees` are the new ones, and `credits` the earlier ones that are no longer owed.
pub data Effects { shifts: List<Shift>, fees: List<Fee>, credits: List<Fee> }

pub fn Effects.of_kind(self, kind: Kind) -> List<Shift> {
  @shifts.filter(shift => shift.kind() == kind)
}

// Don't use this across a merge. It needs each fee to keep its place in the list, with new ones at
// the end, which Book claims of every other method. A merge can reorder them, so this would report
// the wrong credits. It would also show each hold that went across as given up and taken again.
pub fn between(before: Book, after: Book) -> Effects {
  new_fees = after.fees[before.fees.size..]
  var credits = List<Fee>()
  for i, fee in before.fees {
    if after.fees[i].is_credited and not fee.is_credited { credits.push(after.fees[i]) }
  }

  Effects { shifts: shifts_between(before, after), fees: new_fees, credits }
}

// Gathers the days on which one job's place with one person changed in the same way.
type Tally { days: Map<Shift, List<Day>> = Map() }

fn Tally.add(edit self, job: JobId, spot: Spot, from: Place, to: Place) {
  if from == to { return }
  @days.get_or_insert(Shift { job, person: spot.person, from, to, days: [] }, []).push(spot.day)
}

fn Tally.shifts(self) -> List<Shift> { @days.map((shift, days) => Shift { ..shift, days }) }

fn shifts_between(before: Book, after: Book) -> List<Shift> {
  new_spots = after.diary.lines.keys().filter(spot => not before.diary.lines.has(spot))
  spots = (before.diary.lines.keys() + new_spots).sorted_by(spot => (Int(spot.person), spot.day))
  var tally = Tally {}
  for spot in spots {
    (was, now) = (before.diary.at(spot), after.diary.at(spot))
    for job in Set.of((was.holds + now.holds).map(hold => hold.job)) {
      tally.add(job, spot, place_in(was, job), place_in(now, job))
    }
  }

  tally.shifts()
}

// The holds that a merge would put further back, on days when both entries have a line.
pub fn places_lost_in(book: Book, merge: Merge) -> List<Shift> {
  require book.can_merge(merge)

  var tally = Tally {}
  for day in book.diary.days_of(merge.from).keys().sorted() {
    (kept, other) = (book.line(merge.into, day), book.line(merge.from, day))
    merged = kept.merged(other)
    for hold in merged.holds {
      from = place_in(if kept.has(hold.job) { kept } else { other }, hold.job)
      tally.add(hold.job, Spot { person: merge.into, day }, from, place_in(merged, hold.job))
    }
  }

  tally.shifts()
}
