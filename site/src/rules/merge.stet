// Making one entry of two that are for the same person.
import ./basics { Day, JobId, PersonId }
import ./diary { Diary, Spot }
import ./fees { Fee, has_no_double }
import ./line { Line }
import ./news { Facts, LastTold, Topic, fee_on }

// The entry `from` leaves the register, and `into` is kept.
pub data Merge { from: PersonId, into: PersonId }

pub fn Merge.has(self, person: PersonId) -> Bool { person == @from or person == @into }

// The same day in the other entry's diary.
fn Merge.twin(self, spot: Spot) -> Spot {
  Spot { ..spot, person: if spot.person == @from { @into } else { @from } }
}

// What two entries may have on one day, and one person may not.
pub type Clash =
  | same_job(JobId)
  | two_bookings(JobId, JobId)
  | challenge(challenger: JobId)
  | two_fees(JobId)

spec fn Merge.is_owed_twice(self, fee: Fee, fees: [Fee]) -> Bool {
  @has(fee.spot.person) and not fee.is_credited and any other in fees {
    not other.is_credited and other.job == fee.job and other.spot == @twin(fee.spot)
  }
}

pub spec fn Merge.breaks_no_rule(self, diary: Diary, fees: [Fee]) -> Bool {
  diary.can_merge(@from, @into) and every fee in fees { not @is_owed_twice(fee, fees) }
}

// All that's in the way, each with its day.
pub fn Merge.clashes(self, diary: Diary, fees: [Fee]) -> List<(Clash, Day)> {
  claim @from == @into or result.is_empty() == @breaks_no_rule(diary, fees)

  @clashing_lines(diary) + @clashing_fees(fees)
}

fn Merge.clashing_lines(self, diary: Diary) -> List<(Clash, Day)> {
  claim @from == @into or result.is_empty() == diary.can_merge(@from, @into)

  var found = List<(Clash, Day)>()
  days = diary.days_of(@from)
  for day in days {
    invariant found.is_empty() == every done: Day {
      _rest.has(done) or diary.at(Spot { person: @into, day: done })
        .can_merge(diary.at(Spot { person: @from, day: done }))
    }

    kept = diary.at(Spot { person: @into, day })
    if clash_between(kept, diary.at(Spot { person: @from, day })) is some(clash) {
      found.push((clash, day))
    }
  }

  found
}

fn Merge.clashing_fees(self, fees: [Fee]) -> List<(Clash, Day)> {
  claim @from == @into or result.is_empty() == every fee in fees { not @is_owed_twice(fee, fees) }

  owed = fees.filter(fee => @has(fee.spot.person) and not fee.is_credited)
  owed_on = Set.of(owed.map(fee => (fee.job, fee.spot)))
  prove every fee in owed {
    owed_on.has((fee.job, @twin(fee.spot))) == @is_owed_twice(fee, fees)
  }

  owed.filter_map(fee => {
    is_doubled = fee.spot.person == @from and owed_on.has((fee.job, @twin(fee.spot)))
    if is_doubled { (:two_fees(fee.job), fee.spot.day) } else { none }
  })
}

fn clash_between(kept: Line, other: Line) -> Clash? {
  claim (result is none) == kept.can_merge(other)

  if other.holds.first_where(hold => kept.has(hold.job)) is some(hold) {
    return :same_job(hold.job)
  }

  if not kept.must_lead() or not other.must_lead() { return none }
  if other.deadline is not none { return :challenge(other.holds[1].job) }
  if kept.deadline is not none { return :challenge(kept.holds[1].job) }
  :two_bookings(kept.holds[0].job, other.holds[0].job)
}

// A shoot that owes one entry for a day when it has the other booked has rebooked that person.
pub fn Merge.credit_fees(self, fees: [Fee], diary: Diary) -> List<Fee> {
  claim every topic: Topic {
    @has(topic.spot.person) or fee_on(topic, result) == fee_on(topic, fees)
  }

  fees.map(fee => {
    is_rebooked = @has(fee.spot.person) and diary.at(@twin(fee.spot)).is_booked_by(fee.job)
    Fee { ..fee, is_credited: fee.is_credited or is_rebooked }
  })
}

// Where whatever was at this spot is after the merge.
pub fn Merge.place_for(self, spot: Spot) -> Spot {
  if spot.person == @from { Spot { ..spot, person: @into } } else { spot }
}

fn Merge.carry(self, fee: Fee) -> Fee { Fee { ..fee, spot: @place_for(fee.spot) } }

// They're the same fees, with no change but the name on those of the entry that left.
pub spec fn Merge.keeps_fees(self, before: [Fee], after: [Fee]) -> Bool {
  is_permutation(after, before.map(fee => Fee { ..fee, spot: @place_for(fee.spot) }))
    and after.filter(fee => not @has(fee.spot.person))
      == before.filter(fee => not @has(fee.spot.person))
}

spec fn Merge.goes_last(self, fee: Fee, fees: [Fee]) -> Bool {
  @has(fee.spot.person)
    and not fee.is_credited
    and any other in fees { other.job == fee.job and other.spot == @twin(fee.spot) }
}

// The fees keep their order, but for one that's owed where the other entry has a credited one. That
// goes last, since a fee with a later one for the same day is read back as credited.
pub fn Merge.carry_fees(self, fees: [Fee]) -> List<Fee> {
  proved require has_no_double(fees) and every fee in fees { not @is_owed_twice(fee, fees) }
  claim @keeps_fees(fees, result) and has_no_double(result)
  claim every it in result {
    any fee in fees { it == @carry(fee) }
  }

  claim every topic: Topic {
    @has(topic.spot.person) or fee_on(topic, result) == fee_on(topic, fees)
  }

  charged = Set.of(fees.filter(fee => @has(fee.spot.person)).map(fee => (fee.job, fee.spot)))
  var carried = List<Fee>(), last = List<Fee>()
  for at, fee in fees {
    invariant has_no_double(carried) and has_no_double(last)
    invariant every it: Fee {
      carried.count_of(it) + last.count_of(it)
        == fees[..at].map(one => Fee { ..one, spot: @place_for(one.spot) }).count_of(it)
    }

    invariant every it in carried {
      any done in fees[..at] { it == @carry(done) and not @goes_last(done, fees) }
    }

    invariant every it in last {
      any done in fees[..at] { it == @carry(done) and @goes_last(done, fees) }
    }

    invariant carried.filter(it => not @has(it.spot.person))
      == fees[..at].filter(it => not @has(it.spot.person))
    invariant every topic: Topic {
      @has(topic.spot.person) or fee_on(topic, carried) == fee_on(topic, fees[..at])
    }

    is_last =
      @has(fee.spot.person) and not fee.is_credited and charged.has((fee.job, @twin(fee.spot)))
    prove is_last == @goes_last(fee, fees)
    if is_last { last.push(@carry(fee)) } else { carried.push(@carry(fee)) }
  }

  prove last.filter(it => not @has(it.spot.person)) == []
  carried + last
}

// Each job and day on which either entry has a hold, a fee or news, as a topic of the kept one.
pub fn Merge.topics(self, diary: Diary, fees: [Fee], told: LastTold) -> List<Topic> {
  claim every topic in result { topic.spot.person == @into }
  claim every topic: Topic {
    if @has(topic.spot.person) {
      result.has(topic.for_person(@into)) or news.is_blank(topic, told, diary, fees)
    }
  }

  var topics = told.keys() + fees.map(fee => Topic { job: fee.job, spot: fee.spot })
  for spot, line in diary.lines {
    invariant every topic: Topic {
      is_held = diary.at(topic.spot).has(topic.job) and not _rest.has(topic.spot)
      is_known = is_held
        or told.has(topic)
        or any fee in fees { fee.job == topic.job and fee.spot == topic.spot }
      if @has(topic.spot.person) and is_known { topics.has(topic) }
    }

    if @has(spot.person) {
      topics.append(line.holds.map(hold => Topic { job: hold.job, spot }))
    }
  }

  topics.filter(topic => @has(topic.spot.person)).map(topic => topic.for_person(@into))
}

// `heard` has what each entry was told of these topics, and the diary and the fees are merged.
pub fn Merge.join_told(
  self,
  edit told: LastTold,
  topics: [Topic],
  heard: Map<Topic, Facts>,
  diary: Diary,
  fees: [Fee],
) {
  proved require every topic in topics {
    topic.spot.person == @into and heard.has(topic) and heard.has(topic.for_person(@from))
  }

  claim every topic in topics {
    news.knows_both(
      news.last_heard(topic, told, diary, fees),
      heard[topic],
      heard[topic.for_person(@from)],
    )
  }

  claim every topic: Topic {
    topics.has(topic)
      or told.get(topic) == if @has(topic.spot.person) { none } else { (old told).get(topic) }
  }

  told.retain((topic, _) => not @has(topic.spot.person))
  spec others = told
  current = news.facts_of(topics, diary, fees)
  for topic, now in current {
    invariant every it: Topic {
      if current.has(it) and not _rest.has(it) {
        news.knows_both(told.get(it) else current[it], heard[it], heard[it.for_person(@from)])
      } else {
        told.get(it) == others.get(it)
      }
    }

    known = news.told_between(heard[topic], heard[topic.for_person(@from)])
    if known != now { told[topic] = known }
  }
}
