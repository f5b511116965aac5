// The names that people type for roles and companies, and the ones to offer them.
import unicode
import ./rules/basics { PersonId }
import ./rules/book { Book }
import ./rules/records { Job }

const usual_roles: List<Text> = [
  "Director", "Producer", "First AD", "Cinematographer", "First AC", "Gaffer", "Key grip",
  "Sound mixer", "Art director", "Wardrobe", "Hair and makeup", "Runner",
]

// Leaving out the person who's being edited lets a role that only they have be respelled.
pub fn roles(book: Book, apart_from: PersonId? = none) -> List<Text> {
  of_people =
    book.people.values().filter(person => person.id != apart_from).map(person => person.role)
  of_jobs = book.jobs.values().flat_map(job => job.roles.map(role => role.name))
  without_repeats(of_people + of_jobs + usual_roles)
}

pub fn roles_for(book: Book, job: Job) -> List<Text> {
  without_repeats(job.roles.map(role => role.name) + roles(book))
}

pub fn companies(book: Book, are_outside: Bool) -> List<Text> {
  jobs = book.jobs.values().filter(job => job.is_outside == are_outside)
  without_repeats(jobs.map(job => job.company))
}

fn without_repeats(names: [Text]) -> List<Text> {
  var seen = Set<Text>(), kept = List<Text>()
  for name in names {
    if not name.is_empty() and seen.add(as_read(name)) { kept.push(name) }
  }

  kept
}

// A name without what a reader wouldn't notice: its case, its spacing and any invisible marks.
fn as_read(name: Str) -> Text {
  var visible = "", is_new_word = false
  for char in name.chars {
    if char.is_space() {
      is_new_word = true
    } else if not unicode.is_default_ignorable(char) {
      if is_new_word { visible.push(' ') }
      visible.push_char(char)
      is_new_word = false
    }
  }

  unicode.name_key(visible)
}

pub fn are_same(a: Str, b: Str) -> Bool { as_read(a) == as_read(b) }

// The form refuses a name that's taken, but a book from elsewhere may have one twice.
pub fn listed_twice(book: Book) -> Text? {
  var seen = Map<Text, Text>()
  for _, person in book.people {
    key = as_read(person.name)
    if seen.get(key) is some(first) { return first }
    seen[key] = person.name
  }

  none
}

// "gaffer " is the Gaffer that's already known, and not a second role.
pub fn as_known(typed: Str, known: [Text]) -> Text {
  known.first_where(name => are_same(name, typed)) else unicode.trim(typed)
}
