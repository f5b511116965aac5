// Making one entry of two that are for the same person.
import ./basics { Day, JobId, PersonId }
import ./diary { Diary, Spot }
import ./fees { Fee }
import ./line { Line }
import ./news { LastTold, Topic }

// The entry `from` leaves the register, and `into` is kept.
pub data Merge { from: PersonId, into: PersonId }

pub fn Merge.has(self, person: PersonId) -> Bool { person == @from or person == @into }

// The same day in the other entry's diary.
fn Merge.twin(self, spot: Spot) -> Spot {
  Spot { ..spot, person: if spot.person == @from { @into } else { @from } }
}

// What two entries may have on one day, and one person may not.
pub type Clash =
  | same_job(JobId)
  | two_bookings(JobId, JobId)
  | challenge(challenger: JobId)
  | two_fees(JobId)
  | fee_and_booking(JobId)

// The lines can be joined on every day, and a shoot that owes one entry a fee neither has the other
// booked that day nor owes it one too.
pub spec fn Merge.breaks_no_rule(self, diary: Diary, fees: [Fee]) -> Bool {
  diary.can_merge(@from, @into) and every fee in fees {
    if @has(fee.spot.person) and not fee.is_credited {
      not diary.at(@twin(fee.spot)).is_booked_by(fee.job) and every other in fees {
        other.is_credited or other.job != fee.job or other.spot != @twin(fee.spot)
      }
    }
  }
}

// All that's in the way, each with its day.
pub fn Merge.clashes(self, diary: Diary, fees: [Fee]) -> List<(Clash, Day)> {
  claim @from == @into or result.is_empty() == @breaks_no_rule(diary, fees)

  var found = List<(Clash, Day)>()
  for day in diary.days_of(@from) {
    kept = diary.at(Spot { person: @into, day })
    if clash_between(kept, diary.at(Spot { person: @from, day })) is some(clash) {
      found.push((clash, day))
    }
  }

  owed = fees.filter(fee => @has(fee.spot.person) and not fee.is_credited)
  owed_on = Set.of(owed.map(fee => (fee.job, fee.spot)))
  for fee in owed {
    if diary.at(@twin(fee.spot)).is_booked_by(fee.job) {
      found.push((:fee_and_booking(fee.job), fee.spot.day))
    } else if fee.spot.person == @from and owed_on.has((fee.job, @twin(fee.spot))) {
      found.push((:two_fees(fee.job), fee.spot.day))
    }
  }

  found
}

fn clash_between(kept: Line, other: Line) -> Clash? {
  claim (result is none) == kept.can_merge(other)

  if other.holds.first_where(hold => kept.has(hold.job)) is some(hold) {
    return :same_job(hold.job)
  }

  if not kept.must_lead() or not other.must_lead() { return none }
  if other.deadline is not none { return :challenge(other.holds[1].job) }
  if kept.deadline is not none { return :challenge(kept.holds[1].job) }
  :two_bookings(kept.holds[0].job, other.holds[0].job)
}

pub fn Merge.carry(self, fee: Fee) -> Fee {
  if fee.spot.person == @from {
    Fee { ..fee, spot: Spot { ..fee.spot, person: @into } }
  } else {
    fee
  }
}

// The fees keep their order, but for one that's owed where the other entry has a credited one. That
// goes last, since a fee with a later one for the same day is read back as credited.
pub fn Merge.carry_fees(self, fees: [Fee]) -> List<Fee> {
  charged = Set.of(fees.filter(fee => @has(fee.spot.person)).map(fee => (fee.job, fee.spot)))
  var carried = List<Fee>(), last = List<Fee>()
  for fee in fees {
    if @has(fee.spot.person) and not fee.is_credited and charged.has((fee.job, @twin(fee.spot))) {
      last.push(@carry(fee))
    } else {
      carried.push(@carry(fee))
    }
  }

  carried + last
}

// Each job and day on which either entry has a hold, a fee or news, as a topic of the kept one.
pub fn Merge.topics(self, diary: Diary, fees: [Fee], told: LastTold) -> List<Topic> {
  var topics = told.keys() + fees.map(fee => Topic { job: fee.job, spot: fee.spot })
  for spot, line in diary.lines {
    if @has(spot.person) {
      topics.append(line.holds.map(hold => Topic { job: hold.job, spot }))
    }
  }

  topics.filter(topic => @has(topic.spot.person)).map(topic => topic.for_person(@into))
}
