// The whole register, and the rules that it always keeps. Only this module's parts, in book/, can
// change its people, jobs, holds, fees and news, so no handler can break those rules.
import json { Json }
import ./basics { Cents, Day, JobId, PersonId }
import ./diary { Diary, Spot, Step, line_after, spots_for }
import ./fees { Fee, Terms }
import ./line { Line, is_harmless }
import ./merge { Merge }
import ./move { Move }
import ./news { Facts, LastTold, News, Topic }
import ./records { Job, Person, Role, in_order }

part book/people, book/jobs, book/steps, book/moves, book/merges, book/calls
part book/saved, book/specs, book/merge_proofs

pub type Book {
  pub readonly people: Map<PersonId, Person> = Map(),
  pub readonly jobs: Map<JobId, Job> = Map(),
  pub readonly diary: Diary = Diary(),
  pub readonly fees: List<Fee> = [],
  pub terms: Terms = Terms {},
  pub readonly last_told: LastTold = Map(),
  next_person: Int = 1,
  next_job: Int = 1,
}
  // Every hold is on someone in the book, for a job that shoots on that day.
  claim every spot, line in @diary.lines {
    every hold in line.holds {
      @people.has(spot.person) and shoots_on(@jobs, hold.job, spot.day)
    }
  }
  // Every fee is owed to someone in the book, by a job in the book.
  claim every fee in @fees { @people.has(fee.spot.person) and @jobs.has(fee.job) }
  // A job owes at most one fee for one person and day, and none while it has them booked then.
  claim fees.has_no_double(@fees)
  claim every fee in @fees {
    fee.is_credited or not @diary.at(fee.spot).is_booked_by(fee.job)
  }
  // Our shoots list the role of each of their holds, so no hold is missing from a crew sheet.
  claim every _, line in @diary.lines {
    every hold in line.holds { has_room_for(@jobs, hold.job, hold.role) }
  }
  // All news is for someone in the book, about a shoot of ours that's in the book.
  claim every topic, _ in @last_told {
    @people.has(topic.spot.person) and is_ours(@jobs, topic.job)
  }
  claim every id, person in @people { person.id == id and Int(id) < @next_person }
  claim every id, job in @jobs { job.id == id and Int(id) < @next_job }
  // A merge changes whose a fee is and may credit it, and claims that it does no more.
  claim every method except [merge_people] { keeps_every_fee(old @fees, old @diary, @fees, @diary) }
  // Only a marking changes what anyone was told. A merge joins what two entries were told, the
  // other three here forget days that are over, and each claims that it does no more.
  claim every method except [mark_told, merge_people, drop_old_news, remove_person, remove_job] {
    every topic: Topic {
      if is_ours(@jobs, topic.job) {
        news.last_heard(topic, @last_told, @diary, @fees)
          == news.last_heard(topic, old @last_told, old @diary, old @fees)
      }
    }
  }

fn shoots_on(jobs: Map<JobId, Job>, id: JobId, day: Day) -> Bool {
  jobs.get(id) is some(job) and job.days.has(day)
}

fn is_ours(jobs: Map<JobId, Job>, id: JobId) -> Bool { jobs.get(id)?.is_outside == false }

fn has_room_for(jobs: Map<JobId, Job>, id: JobId, name: Str) -> Bool {
  jobs.get(id) is some(job) and (job.is_outside or job.roles.any(role => role.name == name))
}

// No fee has gone, and the only change to one is a credit, where its own job has just booked its
// person for its day. It's pub because check doesn't see its use by methods that are in parts.
pub spec fn keeps_every_fee(
  fees_before: [Fee],
  before: Diary,
  fees_after: [Fee],
  after: Diary,
) -> Bool {
  fees_after.size >= fees_before.size and every i, fee in fees_before {
    is_rebooked =
      after.at(fee.spot).is_booked_by(fee.job) and not before.at(fee.spot).is_booked_by(fee.job)
    fees_after[i] == if is_rebooked { Fee { ..fee, is_credited: true } } else { fee }
  }
}

pub fn Book.new() -> Book { Book {} }

pub fn Book.line(self, person: PersonId, day: Day) -> Line { @diary.at(Spot { person, day }) }
