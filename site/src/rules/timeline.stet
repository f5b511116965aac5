// Lays the book out as bars over a stretch of days.
import ./basics { Day, JobId, PersonId }
import ./book { Book }
import ./diary { Spot }
import ./security { Standing, standing_in }

pub data Stretch { first: Day, length: Size }

pub fn Stretch.days(self) -> List<Day> { List.filled_by(@length, i => @first + i) }

pub fn Stretch.has(self, day: Day) -> Bool { @first <= day < @first + @length }

// A job's hold on a person, over neighboring days on which it stands the same.
pub data Bar { job: JobId, rank: Int, standing: Standing, is_challenging: Bool, over: Stretch }

pub fn bars(book: Book, person: PersonId, window: Stretch) -> List<Bar> {
  var found = List<Bar>()
  for day in window.days() {
    line = book.line(person, day)
    for place, hold in line.holds {
      bar = Bar {
        job: hold.job,
        rank: place + 1,
        standing: standing_in(line, hold.job),
        is_challenging: line.is_challenged_by(hold.job),
        over: Stretch { first: day, length: 1 },
      }

      match found.find_where(earlier => earlier.runs_into(bar)) {
        some(index) => found[index].over.length += 1
        none => found.push(bar)
      }
    }
  }

  found
}

fn Bar.runs_into(self, next: Bar) -> Bool {
  @over.first + @over.length == next.over.first and self == Bar { ..next, over: @over }
}

// Neighboring days of one of our shoots. Shoots that share a day are in different lanes.
pub data Strip { job: JobId, lane: Int, over: Stretch }

pub fn strips(book: Book, window: Stretch) -> List<Strip> {
  var found = List<Strip>()
  for day in window.days() {
    shooting = book.jobs.values().filter(job => not job.is_outside and job.days.has(day))

    // Those that carry on from yesterday keep their lanes, so they go first.
    for edit strip in found {
      if strip.over.has(day - 1) and shooting.any(job => job.id == strip.job) {
        strip.over.length += 1
      }
    }

    for job in shooting {
      under_way = found.filter(strip => strip.over.has(day))
      if under_way.any(strip => strip.job == job.id) { continue }
      var lane = 1
      while under_way.any(strip => strip.lane == lane) { lane += 1 }
      found.push(Strip { job: job.id, lane, over: Stretch { first: day, length: 1 } })
    }
  }

  found
}
