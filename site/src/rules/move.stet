// What happens to the lines when a job changes its days.
import ./basics { Day, JobId, PersonId }
import ./diary { Diary, Spot }
import ./line { Hold, is_harmless }
import ./records { Role }

pub data Move { job: JobId, from: List<Day>, to: List<Day> }

pub fn Move.dropped(self) -> List<Day> { @from.filter(day => not @to.has(day)) }

pub fn Move.added(self) -> List<Day> { @to.filter(day => not @from.has(day)) }

// The dropped day that a new day replaces. The first new day replaces the first dropped day, and so
// on. It's none for a day that lengthens the shoot.
fn Move.day_replaced_by(self, new_day: Day) -> Day? { @dropped().get(try @added().find(new_day)) }

// A role's days off move with the shoot, as its people do, and a day that lengthens the shoot needs
// every role. If a role that's still needed would be left with no day to come, nobody would see
// that it's unfilled, so it's needed on the last day.
pub fn Move.carry(self, role: Role, today: Day) -> Role {
  claim result.name == role.name
  claim every day: Day {
    result.days_off.has(day) == @is_day_off_due(role, day, today)
  }

  // A role that had no day off isn't given one.
  claim every day in result.days_off { @to.has(day) and not role.days_off.is_empty() }

  var carried = Role { name: role.name, days_off: @to.filter(day => @follows_day_off(role, day)) }
  is_hidden = role.is_still_needed(@from, today) and not carried.is_still_needed(@to, today)
  if is_hidden and @to.max() is some(last) and last >= today {
    carried.days_off.retain(day => day != last)
  }

  carried
}

fn Move.follows_day_off(self, role: Role, day: Day) -> Bool {
  claim result == @was_day_off(role, day)

  if @from.has(day) { return role.days_off.has(day) }
  @day_replaced_by(day) is some(replaced) and role.days_off.has(replaced)
}

spec fn Move.was_day_off(self, role: Role, day: Day) -> Bool {
  @old_day_for(day) is some(was) and role.days_off.has(was)
}

// Whether the role should have this day off after the move.
pub spec fn Move.is_day_off_due(self, role: Role, day: Day, today: Day) -> Bool {
  has_no_day_left = every other in @to { other < today or @was_day_off(role, other) }
  is_last_to_come = day >= today and every other in @to { other <= day }
  is_recalled = role.is_still_needed(@from, today) and has_no_day_left and is_last_to_come
  @to.has(day) and @was_day_off(role, day) and not is_recalled
}

spec fn Move.is_on_crew(self, diary: Diary, person: PersonId) -> Bool {
  any spot: Spot { spot.person == person and diary.at(spot).has(@job) }
}

pub spec fn Move.is_new_day(self, day: Day) -> Bool { @to.has(day) and not @from.has(day) }

// The day itself if it's kept, or else the dropped day that it pairs off with, if there is one.
pub spec fn Move.old_day_for(self, day: Day) -> Day? {
  if @from.has(day) { return day }
  place = try @to.filter(it => not @from.has(it)).find(day)
  @from.filter(it => not @to.has(it)).get(place)
}

pub spec fn Move.was_on_every_day(self, diary: Diary, person: PersonId) -> Bool {
  @from.size > 0 and every day in @from { diary.at(Spot { person, day }).has(@job) }
}

// Who should follow the job to a new day, and as what. This is for the claims, so it uses none of
// the code's helpers.
pub spec fn Move.role_due(self, diary: Diary, spot: Spot) -> Text? {
  place = try @to.filter(day => not @from.has(day)).find(spot.day)
  match @from.filter(day => not @to.has(day)).get(place) {
    some(day) => diary.role_of(@job, spot.person, day)
    none if @was_on_every_day(diary, spot.person) => diary.role_of(@job, spot.person, @from[0])
    none => none
  }
}

// The old days on which someone has to be held, to follow the job to this new one. Someone who was
// wanted for one day is still wanted for one, and a day that lengthens the shoot is for those who
// were on all of it.
fn Move.days_leading_to(self, new_day: Day) -> List<Day> {
  if @day_replaced_by(new_day) is some(day) { [day] } else { @from }
}

// This person's role with the job on the first of these days, if it holds them on all of them.
fn Move.role_over(self, diary: Diary, person: PersonId, days: [Day]) -> Text? {
  first = Spot { person, day: try days.first() }
  if not days.all(day => diary.at(Spot { person, day }).has(@job)) { return none }
  diary.at(first).hold_of(@job)?.role
}

// The lines that the job joins, each with its role there.
pub fn Move.arrivals(self, diary: Diary) -> Map<Spot, Text> {
  claim every spot: Spot {
    result.get(spot) == if @is_new_day(spot.day) { @role_due(diary, spot) } else { none }
  }

  claim every spot: Spot { not result.has(spot) or @is_on_crew(diary, spot.person) }

  // Nobody follows in a role that they didn't have with this job.
  claim every spot: Spot {
    role = result.get(spot)
    role is none or any day in @from { diary.role_of(@job, spot.person, day) == role }
  }

  // Someone who was on every old day follows the job to every new one.
  claim every spot: Spot {
    if @is_new_day(spot.day) and @was_on_every_day(diary, spot.person) { result.has(spot) }
  }

  // Pairing the days is slow on a long shoot, so it's done once for everyone.
  added = @added()
  old_days = Map.of(added, day => (day, @days_leading_to(day)))
  crew = Set.of(diary.spots_of(@job).map(spot => spot.person)).keys()
  spots = crew.flat_map(person => added.map(day => Spot { person, day }))
  prove every spot: Spot { not diary.at(spot).has(@job) or crew.has(spot.person) }
  prove every person in crew {
    every day in added { spots.has(Spot { person, day }) }
  }

  var arrivals = Map<Spot, Text>()
  for at, spot in spots {
    invariant every other: Spot {
      arrivals.get(other) == if spots[..at].has(other) { @role_due(diary, other) } else { none }
    }

    if @role_over(diary, spot.person, old_days[spot.day]) is some(role) { arrivals[spot] = role }
  }

  arrivals
}

// If the person follows the job here, it has a tentative hold behind all the others. Nothing else
// about the line has changed.
pub spec fn Move.joins_at_the_back(self, before: Diary, after: Diary, spot: Spot) -> Bool {
  (was, now) = (before.at(spot), after.at(spot))
  now.deadline == was.deadline and match @role_due(before, spot) {
    some(role) => now.holds == was.holds + [Hold { job: @job, role }]
    none => now.holds == was.holds
  }
}

// If the job holds the person here, it's in a role that they had with it before.
pub spec fn Move.keeps_to_old_roles(self, before: Diary, after: Diary, spot: Spot) -> Bool {
  role = after.role_of(@job, spot.person, spot.day)
  role is none or any day in @from { before.role_of(@job, spot.person, day) == role }
}

// The only new hold here is the job's own, on one of its days and on someone whom it already held.
pub spec fn Move.adds_only_its_own(self, before: Diary, after: Diary, spot: Spot) -> Bool {
  every hold in after.at(spot).holds {
    if hold.job == @job {
      @to.has(spot.day) and @is_on_crew(before, spot.person)
    } else {
      before.at(spot).holds.has(hold)
    }
  }
}

pub fn Move.apply_to(self, edit diary: Diary) {
  proved require every spot: Spot {
    if diary.at(spot).has(@job) { @from.has(spot.day) }
  }

  spec before = old diary

  // The job leaves the lines on the days that it no longer has.
  claim every spot: Spot {
    if not @to.has(spot.day) { diary.at(spot) == before.at(spot).released(@job) }
  }

  // On a day that it keeps, nothing changes: not its place, its booking or a challenge.
  claim every spot: Spot {
    if @to.has(spot.day) and @from.has(spot.day) { diary.at(spot) == before.at(spot) }
  }

  claim every spot: Spot {
    if @is_new_day(spot.day) { @joins_at_the_back(before, diary, spot) }
  }

  claim every spot: Spot { @keeps_to_old_roles(before, diary, spot) }
  claim every spot: Spot {
    if @was_on_every_day(before, spot.person) and @to.has(spot.day) { diary.at(spot).has(@job) }
  }

  // Whatever the days, no other job is pushed back and nobody is newly booked.
  claim every spot: Spot { is_harmless(before.at(spot), diary.at(spot), @job) }

  claim every spot: Spot { @adds_only_its_own(before, diary, spot) }

  // It's still booked on just those of its booked days that it keeps.
  claim every spot: Spot {
    diary.at(spot).is_booked_by(@job) == (before.at(spot).is_booked_by(@job) and @to.has(spot.day))
  }

  departures = diary.spots_of(@job).filter(spot => not @to.has(spot.day))
  arrivals = @arrivals(diary)
  diary.apply(Set.of(departures), @job, :release)
  diary.join(arrivals, @job)
}
