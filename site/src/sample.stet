// A busy two weeks at a made-up company, so that a first visit has something to try.
import ./rules/basics { Day, JobId, PersonId }
import ./rules/book { Book }
import ./rules/diary { Step }

pub fn book(today: Day, now: Moment) -> Book {
  var it = Book()
  ana = it.add_person("Ana Okafor", "Cinematographer", 1400_00, "555-0101")
  jonas = it.add_person("Jonas Weir", "Cinematographer", 1250_00, "555-0114")
  priya = it.add_person("Priya Raman", "First AD", 900_00, "555-0122")
  marco = it.add_person("Marco Bellini", "Gaffer", 650_00, "555-0137")
  tess = it.add_person("Tess Lindqvist", "Gaffer", 620_00, "555-0145")
  kofi = it.add_person("Kofi Mensah", "Sound mixer", 700_00, "555-0158")
  rosa = it.add_person("Rosa Delgado", "Hair and makeup", 550_00, "555-0163")
  noor = it.add_person("Noor Haddad", "Drone pilot", 1100_00, "555-0179")

  harbor = it.add_job("Harbor Lights", "Tern Line Ferries", run(today + 2, 3))
  market = it.add_job("Night Market", "Juno Records", run(today + 7, 2))
  field = it.add_job("Field Notes", "Alder Outdoor", run(today + 10, 3))
  redwing = it.add_job("Car commercial", "Redwing", run(today + 1, 3), is_outside: true)
  blue_door = it.add_job("Drama pickups", "Blue Door", run(today + 5, 4), is_outside: true)
  parallax = it.add_job("", "Parallax", run(today + 9, 3), is_outside: true)

  // Each list is in the order in which the jobs asked.
  queue(edit it, ana, [harbor, redwing, parallax, field])
  queue(edit it, jonas, [market, blue_door, field])
  queue(edit it, priya, [harbor, market, field])
  queue(edit it, marco, [redwing, harbor, blue_door, field])
  queue(edit it, tess, [market, parallax])
  queue(edit it, kofi, [harbor, redwing, parallax, field])
  queue(edit it, rosa, [harbor, blue_door, market])
  it.act(harbor, noor, [today + 4], :hold("Drone pilot"), today)
  for day in run(today + 2, 2) { it.set_needed(harbor, "Drone pilot", day, false) }

  for (job, person) in [(harbor, ana), (harbor, priya), (market, jonas), (blue_door, rosa)] {
    on_every_day(edit it, job, person, :book(it.people[person].rate))
  }

  on_every_day(edit it, redwing, kofi, :challenge(now + 200m))
  on_every_day(edit it, harbor, marco, :challenge(now + 9h))
  for person in it.people.keys() { it.mark_told(person) }
  it
}

fn run(first: Day, length: Size) -> List<Day> { List.filled_by(length, i => first + i) }

fn queue(edit into: Book, person: PersonId, jobs: [JobId]) {
  for job in jobs {
    on_every_day(edit into, job, person, :hold(into.people[person].role))
  }
}

fn on_every_day(edit into: Book, job: JobId, person: PersonId, step: Step) {
  days = copy into.jobs[job].days
  into.act(job, person, days, step, days[0])
}
