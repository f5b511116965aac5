// The words in which the methods' claims are written. They never run, and are kept apart from the
// code that they check, however alike the two look.
part of book

// No line and no fee has changed, and nor have the terms.
spec fn keeps_holds_and_fees(before: Book, after: Book) -> Bool {
  identical(after.diary, before.diary) and after.fees == before.fees and after.terms == before.terms
}

spec fn Book.truth(self, topic: Topic) -> Facts { news.truth(topic, @diary, @fees) }

spec fn Book.told(self, topic: Topic) -> Facts { news.last_heard(topic, @last_told, @diary, @fees) }

// Everyone was told the same in both, apart from the holds, bookings and challenges of days that
// are over.
spec fn forgets_only_the_past(before: Book, after: Book, today: Day) -> Bool {
  every topic: Topic {
    news.is_as_good(before.told(topic), after.told(topic), topic, today)
  }
}

spec fn keeps_all_but_what_was_told(before: Book, after: Book) -> Bool {
  keeps_holds_and_fees(before, after)
    and identical(after.people, before.people)
    and identical(after.jobs, before.jobs)
}

spec fn Book.has_news(self, topic: Topic, today: Day) -> Bool {
  not news.is_as_good(@told(topic), @truth(topic), topic, today)
}

// No person and no other job has changed, and nor have the terms.
spec fn keeps_all_but(job: JobId, before: Book, after: Book) -> Bool {
  identical(after.people, before.people) and after.terms == before.terms and every other: JobId {
    other == job or after.jobs.get(other) == before.jobs.get(other)
  }
}

// The job is as it was, apart from its roles. If it turned into an outside one, its fees would
// stop.
spec fn changes_only_roles(id: JobId, before: Book, after: Book) -> Bool {
  keeps_all_but(id, before, after) and match (before.jobs.get(id), after.jobs.get(id)) {
    (some(was), some(now)) => now == Job { ..was, roles: now.roles }
    (was, now) => was == now
  }
}

// The fee for canceling the job's booking here today. The list is empty if there's no booking, if
// it's another company's, or if the notice is long enough.
spec fn Book.fee_due(self, job: JobId, spot: Spot, today: Day) -> [Fee] {
  rate = @diary.at(spot).hold_of(job)?.booked_rate else return []
  amount = @terms.fee(rate, spot.day - today)
  is_ours = @jobs.get(job)?.is_outside == false
  if is_ours and amount > 0 { [Fee { job, spot, canceled_on: today, amount }] } else { [] }
}

// The earlier fees are all still there, in their order. After them comes one for each booking that
// the job has lost, and nothing else.
spec fn is_charged_exactly(before: Book, after: Book, job: JobId, today: Day) -> Bool {
  count = before.fees.size
  after.fees.size >= count and after.fees[..count] == before.fees and every spot: Spot {
    after.fees[count..].filter(fee => fee.spot == spot)
      == if after.diary.at(spot).is_booked_by(job) { [] } else { before.fee_due(job, spot, today) }
  }
}

// The job's fees are credited wherever it's now booked. No fee has changed in any other way, and
// there's no new one.
spec fn is_credited_exactly(before: Book, after: Book, job: JobId) -> Bool {
  after.fees.size == before.fees.size and every i, fee in before.fees {
    is_rebooked = fee.job == job and after.diary.at(fee.spot).is_booked_by(job)
    after.fees[i] == if is_rebooked { Fee { ..fee, is_credited: true } } else { fee }
  }
}
