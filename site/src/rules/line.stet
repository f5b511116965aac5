// The line of jobs that want one person on one day. Each change returns a new line, and one that
// isn't allowed returns the line as it was.
import json { Json }
import ./basics { Cents, JobId }

// A booking keeps the day rate that was agreed, so a later raise doesn't change its fee.
pub data Hold { job: JobId, role: Text = "", booked_rate: Cents? = none }

pub fn Hold.is_booked(self) -> Bool { @booked_rate is not none }

// A hold's rank is its place in the list, so the ranks can have no gap and no tie. There's a
// deadline while the second hold is challenging the first.
pub type Line { pub readonly holds: List<Hold> = [], pub readonly deadline: Moment? = none }
  // Only the first hold can be booked.
  claim every i in 1..@holds.size { not @holds[i].is_booked() }
  // No job has two places.
  // allow(slow-guard): only a handful of jobs ever want one person on one day.
  claim every i in 0..@holds.size {
    every j in 0..i { @holds[j].job != @holds[i].job }
  }
  // A challenge has two sides, and hasn't been answered.
  claim @deadline is none or (@holds.size >= 2 and not @holds[0].is_booked())

pub Line is Json

pub fn Line.new() -> Line { Line {} }

pub proof fn nobody_is_booked_twice(line: Line) {
  claim every a in line.holds {
    every b in line.holds {
      if a.is_booked() and b.is_booked() { a.job == b.job }
    }
  }
}

// Every other job has its hold or its booking as before, in the same place or one further up, and
// there's no booking that wasn't there already.
pub spec fn is_harmless(before: Line, after: Line, job: JobId) -> Bool {
  others_keep_up = every place, hold in before.holds {
    hold.job == job or after.holds.get(place) == hold or after.holds.get(place - 1) == hold
  }

  others_keep_up and (not after.is_booked() or after.holds.first() == before.holds.first())
}

// The first two holds are the same in both, so neither has left, booked or given way.
pub spec fn has_same_sides(before: Line, after: Line) -> Bool {
  after.holds.get(0) == before.holds.get(0) and after.holds.get(1) == before.holds.get(1)
}

pub fn Line.has(self, job: JobId) -> Bool {
  claim result == any hold in @holds { hold.job == job }

  @holds.any(hold => hold.job == job)
}

// The first hold's place is 0.
pub fn Line.place_of(self, job: JobId) -> Size? {
  claim if result is some(place) { @holds.get(place)?.job == job } else { not @has(job) }

  @holds.find_where(hold => hold.job == job)
}

pub fn Line.hold_of(self, job: JobId) -> Hold? {
  claim if result is some(hold) { hold.job == job and @holds.has(hold) } else { not @has(job) }

  @holds[try @place_of(job)]
}

pub fn Line.is_booked(self) -> Bool {
  claim result == any hold in @holds { hold.booked_rate is not none }

  @holds.size > 0 and @holds[0].is_booked()
}

pub fn Line.is_booked_by(self, job: JobId) -> Bool {
  claim result == any hold in @holds { hold.job == job and hold.booked_rate is not none }

  @is_booked() and @holds[0].job == job
}

pub fn Line.joined(self, job: JobId, role: Str) -> Line {
  claim if @has(job) { result == self } else { result.holds == @holds + [Hold { job, role }] }
  claim result.has(job) and result.deadline == @deadline
  claim is_harmless(self, result, job)

  if @has(job) { return self }
  Line { holds: @holds + [Hold { job, role }], deadline: @deadline }
}

pub fn Line.released(self, job: JobId) -> Line {
  claim not result.has(job) and is_harmless(self, result, job)

  // Those ahead stay where they are, and each of those behind moves up by one.
  claim match @place_of(job) {
    some(place) => result.holds == @holds[..place] + @holds[place + 1..]
    none => result == self
  }

  // A challenge ends when either side leaves, and isn't handed on to whoever moves up.
  claim result.deadline == if has_same_sides(self, result) { @deadline } else { none }

  place = @place_of(job) else return self
  var holds = @holds
  _ = holds.remove(place)
  Line { holds, deadline: if place <= 1 { none } else { @deadline } }
}

pub fn Line.can_book(self, job: JobId) -> Bool {
  claim result == (@place_of(job) == 0 and not @is_booked())

  @holds.size > 0 and @holds[0].job == job and not @is_booked()
}

// Those behind a booking go on waiting, in case it's canceled.
pub fn Line.booked(self, job: JobId, rate: Cents) -> Line {
  claim if @can_book(job) {
    result.holds == [Hold { ..@holds[0], booked_rate: rate }] + @holds[1..]
  } else {
    result == self
  }

  if not @can_book(job) { return self }
  var holds = @holds
  holds[0].booked_rate = rate
  Line { holds, deadline: none }
}

pub fn Line.can_challenge(self, job: JobId) -> Bool {
  claim result == (@place_of(job) == 1 and not @is_booked() and @deadline is none)

  @holds.size >= 2 and @holds[1].job == job and not @is_booked() and @deadline is none
}

pub fn Line.challenged(self, job: JobId, deadline: Moment) -> Line {
  claim result.holds == @holds
  claim result.deadline == if @can_challenge(job) { some(deadline) } else { @deadline }
  claim result.deadline == @deadline or (@holds.get(1)?.job == job and @deadline is none)

  if @can_challenge(job) { Line { holds: @holds, deadline } } else { self }
}

pub fn Line.is_challenged_by(self, job: JobId) -> Bool {
  claim result == (@place_of(job) == 1 and @deadline is not none)

  @deadline is not none and @holds[1].job == job
}

pub fn Line.withdrawn(self, job: JobId) -> Line {
  claim result.holds == @holds
  claim result.deadline == if @place_of(job) == 1 { none } else { @deadline }

  if @is_challenged_by(job) { Line { holds: @holds, deadline: none } } else { self }
}

pub fn Line.can_give_way(self, job: JobId) -> Bool {
  claim result == (@hold_of(job)?.is_booked() == false and @holds.last()?.job != job)

  @place_of(job) is some(place) and place + 1 < @holds.size and not @holds[place].is_booked()
}

// A hold may let the next one go ahead of it. That's the only way in which one passes another.
pub fn Line.given_way(self, job: JobId) -> Line {
  claim if @can_give_way(job) and @place_of(job) is some(place) {
    result.holds == @holds[..place] + [@holds[place + 1], @holds[place]] + @holds[place + 2..]
  } else {
    result == self
  }

  claim result.deadline == if has_same_sides(self, result) { @deadline } else { none }

  place = @place_of(job) else return self
  if not @can_give_way(job) { return self }
  var holds = @holds
  holds.swap(place, place + 1)
  Line { holds, deadline: if place <= 1 { none } else { @deadline } }
}

// A booking has to be first in its line, and a challenge has to be between the first two holds.
pub fn Line.must_lead(self) -> Bool { @is_booked() or @deadline is not none }

pub fn Line.can_merge(self, other: Line) -> Bool {
  not (@must_lead() and other.must_lead()) and not other.holds.any(hold => @has(hold.job))
}

// The book doesn't know which jobs asked first, so the other's holds join at the back, unless they
// have to lead.
pub spec fn Line.is_merge_of(self, kept: Line, other: Line) -> Bool {
  if other.must_lead() {
    @holds == other.holds + kept.holds and @deadline == other.deadline
  } else {
    @holds == kept.holds + other.holds and @deadline == kept.deadline
  }
}

// Each of the other's holds and bookings is here, and any challenge has the same sides and
// deadline.
pub spec fn Line.has_all_of(self, other: Line) -> Bool {
  (every hold in other.holds { @holds.has(hold) })
    and (other.deadline is none or (@deadline == other.deadline and has_same_sides(other, self)))
}

// One line for two that turn out to be for the same person.
pub fn Line.merged(self, other: Line) -> Line {
  require @can_merge(other)
  claim result.is_merge_of(self, other)
  claim result.has_all_of(self) and result.has_all_of(other)

  if other.must_lead() {
    return Line { holds: other.holds + @holds, deadline: other.deadline }
  }

  Line { holds: @holds + other.holds, deadline: @deadline }
}
