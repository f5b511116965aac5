// How a book is saved, and what's checked and mended as it's read back.
part of book

pub Book is Json

// Reading a book credits the fees that it should have credited, which makes the claims about them
// true in one pass. That only changes a book that was saved before there were credits.
pub Book is StandIn {
  fn stand_in(self) -> Stored {
    Stored {
      people: @people,
      jobs: @jobs,
      diary: @diary,
      fees: @fees,
      terms: @terms,
      last_told: @last_told,
      next_person: @next_person,
      next_job: @next_job,
    }
  }

  fn from_stand_in(take stored: Stored) -> Book? {
    Stored { people, jobs, diary, fees: charged, terms, last_told, next_person, next_job } =
      take stored
    credited = fees.with_missed_credits(charged, diary)
    Book { people, jobs, diary, fees: credited, terms, last_told, next_person, next_job }
  }
}

pub proof fn reading_back_credits_nothing(book: Book) {
  claim fees.with_missed_credits(book.fees, book.diary) == book.fees
}

// A book as it's saved, with the rest of Book's claims. One that breaks them is refused.
type Stored {
  people: Map<PersonId, Person> = Map(),
  jobs: Map<JobId, Job> = Map(),
  diary: Diary = Diary(),
  fees: List<Fee> = [],
  terms: Terms = Terms {},
  last_told: LastTold = Map(),
  next_person: Int = 1,
  next_job: Int = 1,
}
  claim every spot, line in @diary.lines {
    every hold in line.holds {
      @people.has(spot.person) and shoots_on(@jobs, hold.job, spot.day)
    }
  }
  claim every fee in @fees { @people.has(fee.spot.person) and @jobs.has(fee.job) }
  // allow(slow-guard): a shoot has a few dozen roles at most.
  claim every _, line in @diary.lines {
    every hold in line.holds { has_room_for(@jobs, hold.job, hold.role) }
  }
  claim every topic, _ in @last_told {
    @people.has(topic.spot.person) and is_ours(@jobs, topic.job)
  }
  claim every id, person in @people { person.id == id and Int(id) < @next_person }
  claim every id, job in @jobs { job.id == id and Int(id) < @next_job }

pub Stored is Json
