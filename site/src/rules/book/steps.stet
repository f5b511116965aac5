// A job's steps in a person's lines, and the fees for the bookings that it lets go.
part of book

// Takes a step for a job in a person's lines, on those of these days that the job shoots.
pub fn Book.act(edit self, job: JobId, person: PersonId, days: [Day], step: Step, today: Day) {
  claim every spot: Spot {
    is_asked = spot.person == person and days.has(spot.day)
    is_possible = (old @people).has(person) and shoots_on(old @jobs, job, spot.day)
    before = old @diary.at(spot)
    @diary.at(spot) == if is_asked and is_possible { line_after(before, job, step) } else { before }
  }

  claim step is :book(_) or is_charged_exactly(old self, self, job, today)
  claim step is not :book(_) or is_credited_exactly(old self, self, job)
  claim step is :release | :book(_) or @fees == old @fees
  claim changes_only_roles(job, old self, self)

  if not @people.has(person) { return }
  shoot_days = days.filter(day => shoots_on(@jobs, job, day))
  spots = spots_for(person, shoot_days)
  if step is :hold(role) and not shoot_days.is_empty() { @add_role(job, role) }
  at_stake = @facts_at_stake(job, spots)
  if step is :release { @fees.append(@fees_for(job, spots, today)) }
  @diary.apply(spots, job, step)
  if step is :book(_) {
    for edit fee in @fees {
      if fee.job == job and @diary.at(fee.spot).is_booked_by(job) { fee.is_credited = true }
    }
  }

  news.remember(edit @last_told, at_stake, @diary, @fees)
}

// What we'd owe for letting go of these spots today. Another company's fees aren't our business.
pub fn Book.fees_for(self, job: JobId, spots: Set<Spot>, today: Day) -> List<Fee> {
  claim every spot: Spot {
    result.filter(fee => fee.spot == spot)
      == if spots.has(spot) { @fee_due(job, spot, today) } else { [] }
  }

  claim every fee in result { spots.has(fee.spot) and @diary.at(fee.spot).is_booked() }

  if @jobs.get(job)?.is_outside != false { return [] }
  var owed = List<Fee>()
  for spot in spots {
    if @terms.fee_at(@diary, job, spot, today) is some(fee) { owed.push(fee) }
  }

  owed
}
