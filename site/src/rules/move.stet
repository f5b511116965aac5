// What happens to the lines when a job changes its days.
import ./basics { Day, JobId }
import ./diary { Diary, Spot }
import ./line { is_harmless }

pub data Move { job: JobId, from: List<Day>, to: List<Day> }

pub fn Move.dropped(self) -> List<Day> { @from.filter(day => not @to.has(day)) }

pub fn Move.added(self) -> List<Day> { @to.filter(day => not @from.has(day)) }

// The old days that a new day stands in for. The first new day replaces the first dropped day, and
// so on, so someone who was wanted for one day is still wanted for one. A day that lengthens the
// shoot is for those who were on all of it.
fn Move.days_replaced_by(self, new_day: Day) -> List<Day> {
  place = @added().find(new_day) else return []
  if @dropped().get(place) is some(day) { [day] } else { @from }
}

// The role in which this person follows the job to this new day, or none if they don't.
pub fn Move.role_on(self, diary: Diary, spot: Spot) -> Text? {
  claim result is none or diary.spots_of(@job).any(held => held.person == spot.person)

  days = @days_replaced_by(spot.day)
  first = Spot { person: spot.person, day: try days.first() }
  if not days.all(day => diary.at(Spot { person: spot.person, day }).has(@job)) { return none }
  diary.at(first).hold_of(@job)?.role
}

// The lines that the job joins, each with its role there.
fn Move.arrivals(self, diary: Diary) -> Map<Spot, Text> {
  claim every spot: Spot {
    is_new_day = @to.has(spot.day) and not @from.has(spot.day)
    result.get(spot) == if is_new_day { @role_on(diary, spot) } else { none }
  }

  added = @added()
  spots = diary.spots_of(@job).flat_map(held => added.map(day => Spot { person: held.person, day }))
  var arrivals = Map<Spot, Text>()
  for at, spot in spots {
    invariant every other: Spot {
      arrivals.get(other) == if spots[..at].has(other) { @role_on(diary, other) } else { none }
    }

    if @role_on(diary, spot) is some(role) { arrivals[spot] = role }
  }

  arrivals
}

pub fn Move.applied_to(self, diary: Diary) -> Diary {
  // The job leaves the lines on the days that it no longer has.
  claim every spot: Spot {
    if not @to.has(spot.day) { result.at(spot) == diary.at(spot).released(@job) }
  }

  // On a day that it keeps, nothing changes: not its place, its booking or a challenge.
  claim every spot: Spot {
    if @to.has(spot.day) and @from.has(spot.day) { result.at(spot) == diary.at(spot) }
  }

  // On a new day, it joins the back of the line for each person who follows it there.
  claim every spot: Spot {
    if @to.has(spot.day) and not @from.has(spot.day) {
      result.at(spot) == match @role_on(diary, spot) {
        some(role) => diary.at(spot).joined(@job, role)
        none => diary.at(spot)
      }
    }
  }

  // Whatever the days, no other job is pushed back and nobody is newly booked.
  claim every spot: Spot { is_harmless(diary.at(spot), result.at(spot), @job) }

  departures = diary.spots_of(@job).filter(spot => not @to.has(spot.day))
  var moved = diary
  moved.apply(Set.of(departures), @job, :release)
  moved.join(@arrivals(diary), @job)
  moved
}
