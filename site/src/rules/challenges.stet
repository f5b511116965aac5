// The challenges that are waiting for an answer.
import ./basics { Day, JobId, PersonId }
import ./diary { Diary }

// Each line keeps its own deadline. Those that one call set are answered together.
pub data Challenge {
  person: PersonId,
  holder: JobId,
  challenger: JobId,
  deadline: Moment,
  days: List<Day> = [],
}

pub fn Challenge.is_overdue(self, now: Moment) -> Bool { now >= @deadline }

// The most urgent comes first. There's nothing left to settle about a day that's over.
pub fn open_challenges(diary: Diary, today: Day) -> List<Challenge> {
  var found = Map<Challenge, List<Day>>()
  for spot, line in diary.lines {
    deadline = line.deadline else continue
    if spot.day < today { continue }
    (holder, challenger) = (line.holds[0].job, line.holds[1].job)
    challenge = Challenge { person: spot.person, holder, challenger, deadline }
    found.get_or_insert(challenge, []).push(spot.day)
  }

  challenges = found.map((challenge, days) => Challenge { ..challenge, days: days.sorted() })
  challenges.sorted_by(challenge => challenge.deadline)
}
