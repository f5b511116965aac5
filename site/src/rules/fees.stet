// What it costs to cancel a booking.
import ./basics { Cents, Day, JobId }
import ./diary { Diary, Spot }

pub type Notice = Int where 0 <= it <= 365, "Give a number of days from 0 to 365."
pub type Percent = Int where 0 <= it <= 100, "Give a percentage from 0 to 100."
pub type Currency = usd | eur | gbp | cad | aud

// A booked day costs the whole day rate if it's canceled with at most `full_within` days' notice,
// and otherwise a part of it with at most `part_within`.
pub data Terms {
  full_within: Notice = 1,
  part_within: Notice = 7,
  part_percent: Percent = 50,
  currency: Currency = :usd,
}

// The notice is negative for a day that has passed. A part of a cent is dropped.
pub fn Terms.fee(self, rate: Cents, notice: Int) -> Cents {
  claim result <= rate
  claim if notice <= @full_within { result == rate }
  claim if @full_within < notice <= @part_within { 0 <= rate * @part_percent - result * 100 < 100 }
  claim if notice > max(@full_within, @part_within) { result == 0 }

  if notice <= @full_within { return rate }
  if notice <= @part_within { rate * @part_percent / 100 } else { 0 }
}

pub proof fn more_notice_never_costs_more(terms: Terms, rate: Cents, less: Int, more: Int) {
  claim if less <= more { terms.fee(rate, more) <= terms.fee(rate, less) }
}

// What one person is owed for one canceled day. It's credited if the job books them for that day
// again, and then stays on record but is no longer owed.
pub data Fee { job: JobId, spot: Spot, canceled_on: Day, amount: Cents, is_credited: Bool = false }

// What the job would owe if it let go of this spot today.
pub fn Terms.fee_at(self, diary: Diary, job: JobId, spot: Spot, today: Day) -> Fee? {
  // A tentative hold is free to release, and nobody pays for another job's booking.
  claim result is none or (diary.at(spot).is_booked() and diary.at(spot).holds[0].job == job)
  claim if diary.at(spot).hold_of(job)?.booked_rate is some(rate) {
    amount = @fee(rate, spot.day - today)
    result == if amount > 0 { some(Fee { job, spot, canceled_on: today, amount }) } else { none }
  }

  rate = try diary.at(spot).hold_of(job)?.booked_rate
  amount = @fee(rate, spot.day - today)
  if amount > 0 { Fee { job, spot, canceled_on: today, amount } } else { none }
}

// What's still owed of these.
pub fn total(fees: [Fee]) -> Int {
  fees.sum(fee => if fee.is_credited { 0 } else { fee.amount })
}

spec fn Fee.is_for_same_day(self, other: Fee) -> Bool { @job == other.job and @spot == other.spot }

// Of a job's fees for one person and day, only the latest can still be owed.
pub spec fn has_no_double(fees: [Fee]) -> Bool {
  every later in 0..fees.size {
    every earlier in 0..later {
      fees[earlier].is_credited or not fees[later].is_for_same_day(fees[earlier])
    }
  }
}

// A book from before credits didn't record its rebookings. The ones that still show are a booking
// that stands, and a later fee for the same day.
spec fn was_rebooked(fees: [Fee], at: Int, diary: Diary) -> Bool {
  fee = fees[at]
  diary.at(fee.spot).is_booked_by(fee.job)
    or any later in at + 1..fees.size { fees[later].is_for_same_day(fee) }
}

pub fn with_missed_credits(fees: [Fee], diary: Diary) -> List<Fee> {
  claim result.size == fees.size and every i, fee in fees {
    result[i] == if was_rebooked(fees, i, diary) { Fee { ..fee, is_credited: true } } else { fee }
  }

  var credited: List<Fee> = fees, charged_later = Set<(JobId, Spot)>()
  for i, fee in reverse fees {
    invariant every key: (JobId, Spot) {
      charged_later.has(key)
        == any later in i..fees.size { (fees[later].job, fees[later].spot) == key }
    }

    invariant every j in 0..fees.size {
      credited[j]
        == if j >= i and was_rebooked(fees, j, diary) {
          Fee { ..fees[j], is_credited: true }
        } else {
          fees[j]
        }
    }

    is_latest = charged_later.add((fee.job, fee.spot))
    if not is_latest or diary.at(fee.spot).is_booked_by(fee.job) { credited[i].is_credited = true }
  }

  credited
}
