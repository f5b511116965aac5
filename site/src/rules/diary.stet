// Everyone's lines, on every day.
import json { Json }
import ./basics { Cents, Day, JobId, PersonId }
import ./line { Hold, Line, has_same_sides, is_harmless }

// One person on one day.
pub data Spot { person: PersonId, day: Day }

// What a job can do in a line.
pub type Step =
  | hold(role: Text)
  | book(rate: Cents)
  | release
  | challenge(deadline: Moment)
  | withdraw
  | give_way

pub fn line_after(line: Line, job: JobId, step: Step) -> Line {
  // Each step that's allowed does what it's named for.
  claim match step {
    :hold(role) => line.has(job) or result.holds == line.holds + [Hold { job, role }]
    :book(rate) => not line.can_book(job) or result.hold_of(job)?.booked_rate == rate
    :release => not result.has(job) and is_harmless(line, result, job)
    :challenge(deadline) => not line.can_challenge(job) or result.deadline == deadline
    :withdraw => not result.is_challenged_by(job)
    :give_way => if line.can_give_way(job) and line.place_of(job) is some(place) {
      result.holds.get(place + 1) == line.holds[place]
    }
  }

  // One that isn't allowed changes nothing.
  claim result == line or match step {
    :hold(_) => not line.has(job)
    :book(_) => line.can_book(job)
    :release => line.has(job)
    :challenge(_) => line.can_challenge(job)
    :withdraw => line.is_challenged_by(job)
    :give_way => line.can_give_way(job)
  }

  // No hold passes another unless that one gives way.
  claim result.holds.filter(hold => hold.job != job) == line.holds.filter(hold => hold.job != job)
  claim if step is not :give_way | :release and line.has(job) {
    result.place_of(job) == line.place_of(job)
  }

  // Whatever one job does, the others keep their holds and their bookings, and gain none.
  claim every hold in line.holds { hold.job == job or result.holds.has(hold) }
  claim every hold in result.holds { hold.job == job or line.holds.has(hold) }
  claim step is :hold(_) or line.has(job) or not result.has(job)

  // A booking can only be lost by releasing it, which is the step that's charged for.
  claim if line.is_booked() and step is not :release { result.holds.first() == line.holds.first() }

  // A challenge keeps its deadline until one of its two sides ends it. Nobody else can.
  spec is_withdrawn = step is :withdraw and line.place_of(job) == 1
  claim if line.deadline is not none {
    result.deadline
      == if has_same_sides(line, result) and not is_withdrawn { line.deadline } else { none }
  }

  claim if line.place_of(job) is not some(0 | 1) { result.deadline == line.deadline }
  claim if line.deadline is none and step is not :challenge(_) { result.deadline is none }

  match step {
    :hold(role) => line.joined(job, role)
    :book(rate) => line.booked(job, rate)
    :release => line.released(job)
    :challenge(deadline) => line.challenged(job, deadline)
    :withdraw => line.withdrawn(job)
    :give_way => line.given_way(job)
  }
}

pub type Diary { pub readonly lines: Map<Spot, Line> = Map() }
  // A line that's listed has someone in it, so it counts as a day on hold.
  claim every _, line in @lines { not line.holds.is_empty() }

pub Diary is Json

pub fn Diary.new() -> Diary { Diary {} }

pub fn Diary.at(self, spot: Spot) -> Line { @lines.get(spot) else Line() }

// The role in which the job holds this person on this day, if it does.
pub spec fn Diary.role_of(self, job: JobId, person: PersonId, day: Day) -> Text? {
  @at(Spot { person, day }).hold_of(job)?.role
}

fn Diary.put(edit self, spot: Spot, take line: Line) {
  if line.holds.is_empty() { _ = @lines.swap_remove(spot) } else { @lines[spot] = line }
}

pub fn Diary.apply(edit self, spots: Set<Spot>, job: JobId, step: Step) {
  claim every spot: Spot {
    @at(spot) == if spots.has(spot) { line_after(old @at(spot), job, step) } else { old @at(spot) }
  }

  claim every spot: Spot {
    if step is :release { is_harmless(old @at(spot), @at(spot), job) }
  }

  claim every spot: Spot {
    if old @at(spot).is_booked_by(job) {
      @at(spot).is_booked_by(job) == not (step is :release and spots.has(spot))
    }
  }

  // The only new bookings are the job's own, when that's the step that it takes.
  claim every spot: Spot {
    every other: JobId {
      if @at(spot).is_booked_by(other) and not old @at(spot).is_booked_by(other) {
        other == job and step is :book(_)
      }
    }
  }

  // No hold changes its role, and the only new ones are those that the job asked for.
  claim every spot: Spot {
    every hold in @at(spot).holds {
      is_asked_for = hold.job == job and step == :hold(hold.role) and spots.has(spot)
      is_asked_for
        or any was in old @at(spot).holds { was.job == hold.job and was.role == hold.role }
    }
  }

  for spot in spots { @put(spot, line_after(@at(spot), job, step)) }
}

// Gives the job a hold in each of these lines, for the role that goes with it.
pub fn Diary.join(edit self, roles: Map<Spot, Text>, job: JobId) {
  claim every spot: Spot {
    (was, now) = (old @at(spot), @at(spot))
    if roles.get(spot) is some(role) and not was.has(job) {
      now.holds == was.holds + [Hold { job, role }] and now.deadline == was.deadline
    } else {
      now == was
    }
  }

  claim every spot: Spot { is_harmless(old @at(spot), @at(spot), job) }
  claim every spot: Spot {
    every hold in @at(spot).holds { hold.job == job or old @at(spot).holds.has(hold) }
  }

  for spot, role in roles { @put(spot, @at(spot).joined(job, role)) }
}

// The days on which any job holds or has booked this person.
pub fn Diary.days_of(self, person: PersonId) -> Set<Day> {
  claim every day: Day { result.has(day) == @lines.has(Spot { person, day }) }

  Set.of(@lines.filter_map((spot, _) => if spot.person == person { spot.day } else { none }))
}

pub spec fn Diary.can_merge(self, from: PersonId, into: PersonId) -> Bool {
  from != into and every day: Day {
    @at(Spot { person: into, day }).can_merge(@at(Spot { person: from, day }))
  }
}

// At this spot, the diary is as it should be once one person's lines have gone to another.
pub spec fn Diary.is_merged_at(
  self,
  spot: Spot,
  before: Diary,
  from: PersonId,
  into: PersonId,
) -> Bool {
  (now, was, other) = (@at(spot), before.at(spot), before.at(Spot { ..spot, person: from }))
  if spot.person == from { return now == Line() }
  if spot.person != into { return now == was }
  now.is_merge_of(was, other) and now.has_all_of(was) and now.has_all_of(other)
}

pub fn Diary.merge(edit self, from: PersonId, into: PersonId) {
  proved require @can_merge(from, into)
  spec before = old self
  claim every spot: Spot { @is_merged_at(spot, before, from, into) }

  days = @days_of(from)
  for day in days {
    invariant every spot: Spot {
      if _rest.has(spot.day) {
        @at(spot) == before.at(spot)
      } else {
        @is_merged_at(spot, before, from, into)
      }
    }

    (left, kept) = (Spot { person: from, day }, Spot { person: into, day })
    @put(kept, @at(kept).merged(@at(left)))
    @put(left, Line())
  }
}

// Everywhere that the job has a hold or a booking.
pub fn Diary.spots_of(self, job: JobId) -> List<Spot> {
  claim every spot: Spot { result.has(spot) == @at(spot).has(job) }

  var spots = List<Spot>()
  for spot, line in @lines {
    if line.has(job) { spots.push(spot) }
  }

  spots
}

pub fn spots_for(person: PersonId, days: [Day]) -> Set<Spot> {
  Set.of(days.map(day => Spot { person, day }))
}
