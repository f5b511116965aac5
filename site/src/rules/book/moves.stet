// Moving a job, with the fees and the news that follow. move.stet says what happens to its lines.
part of book

// Gives a job new days, and takes its crew along.
pub fn Book.move_job(edit self, id: JobId, days: [Day], today: Day) {
  spec before = old @diary
  spec change = Move { job: id, from: (old @jobs).get(id)?.days else [], to: in_order(days) }

  claim if not (old @jobs).has(id) { identical(self, old self) }
  claim every day: Day {
    if (old @jobs).has(id) { shoots_on(@jobs, id, day) == days.has(day) }
  }

  claim keeps_all_but(id, old self, self)

  // It's the same job with the same roles, and one that was needed every day still is.
  claim if (old @jobs).get(id) is some(was) {
    @jobs.get(id) is some(now)
      and now == Job { ..was, days: now.days, roles: now.roles }
      and now.roles.size == was.roles.size
      and every i, role in was.roles {
        now.roles[i].name == role.name
          and (now.roles[i].days_off.is_empty() or not role.days_off.is_empty())
      }
  }

  claim if (old @jobs).get(id) is some(was) and @jobs.get(id) is some(now) {
    every i, role in was.roles {
      every day: Day {
        now.roles[i].days_off.has(day) == change.is_day_off_due(role, day, today)
      }
    }
  }

  // No role is hidden: one that's still needed stays so, as long as the shoot has a day to come.
  claim if (old @jobs).get(id) is some(was) and @jobs.get(id) is some(now) {
    every i, role in was.roles {
      if role.is_still_needed(was.days, today) and any day in days { day >= today } {
        now.roles[i].is_still_needed(now.days, today)
      }
    }
  }

  // A new day that replaces no dropped day needs every role.
  claim if @jobs.get(id) is some(now) {
    every role in now.roles {
      every day in role.days_off { change.old_day_for(day) is not none }
    }
  }

  // On a day that it drops, the job leaves every line.
  claim every spot: Spot {
    if not days.has(spot.day) { @diary.at(spot) == before.at(spot).released(id) }
  }

  // On a new day, it joins the back of the line for just those who follow it.
  claim every spot: Spot {
    if change.is_new_day(spot.day) { change.joins_at_the_back(before, @diary, spot) }
  }

  // Nobody who was on the whole shoot is left behind, and nobody turns up in a new role.
  claim every spot: Spot {
    if change.was_on_every_day(before, spot.person) and days.has(spot.day) {
      @diary.at(spot).has(id)
    }
  }

  claim every spot: Spot { change.keeps_to_old_roles(before, @diary, spot) }

  claim every spot: Spot {
    is_kept = days.has(spot.day) and shoots_on(old @jobs, id, spot.day)
    if is_kept { @diary.at(spot) == before.at(spot) }
  }

  claim every spot: Spot {
    if @jobs.has(id) { is_harmless(before.at(spot), @diary.at(spot), id) }
  }

  claim is_charged_exactly(old self, self, id, today)

  // Nothing is charged for a day that's kept, or that wasn't booked.
  claim every fee in @fees {
    (old @fees).has(fee) or (not days.has(fee.spot.day) and before.at(fee.spot).is_booked())
  }

  job = copy (@jobs.get(id) else return)
  move = Move { job: id, from: job.days, to: in_order(days) }
  dropped = @diary.spots_of(id).filter(spot => not days.has(spot.day))
  touched = Set.of(dropped + move.arrivals(@diary).keys())
  at_stake = @facts_at_stake(id, touched)
  @fees.append(@fees_for(id, Set.of(dropped), today))
  move.apply_to(edit @diary)
  @jobs[id] = Job { ..job, days: move.to, roles: job.roles.map(role => move.carry(role, today)) }
  proof holds_still_fit(old self, move, @diary, @jobs)

  // Nothing has changed in any other line, or among its fees, so there's no news there.
  prove every spot: Spot { touched.has(spot) or @diary.at(spot) == before.at(spot) }
  prove every topic: Topic {
    at_stake.has(topic)
      or not is_ours(@jobs, topic.job)
      or news.truth(topic, @diary, @fees) == (old self).truth(topic)
  }

  news.remember(edit @last_told, at_stake, @diary, @fees)
}

// The book's claims about holds are true again once a moved job has its new days and its roles.
proof fn holds_still_fit(before: Book, move: Move, diary: Diary, jobs: Map<JobId, Job>) {
  require every spot: Spot { move.adds_only_its_own(before.diary, diary, spot) }
  require every spot: Spot { move.keeps_to_old_roles(before.diary, diary, spot) }
  require every other: JobId {
    other == move.job or jobs.get(other) == before.jobs.get(other)
  }

  require before.jobs.get(move.job) is some(was)
    and jobs.get(move.job) is some(now)
    and now.days == move.to
    and now.is_outside == was.is_outside
    and every role in was.roles { now.roles.any(carried => carried.name == role.name) }

  claim every spot, line in diary.lines {
    every hold in line.holds {
      before.people.has(spot.person) and shoots_on(jobs, hold.job, spot.day)
    }
  }

  claim every _, line in diary.lines {
    every hold in line.holds { has_room_for(jobs, hold.job, hold.role) }
  }
}
