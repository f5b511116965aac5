// How the page says dates, ranks, sums and changes.
import locale
import time { Date }
import ./rules/basics { Day, JobId, PersonId }
import ./rules/book { Book }
import ./rules/effects { Effects, Place, Shift }
import ./rules/fees { Fee }
import ./rules/records { Job, Person }
import ./rules/security { Standing }

pub fn date(day: Day) -> Text { locale.date(Date.from_day_number(day), :month_and_day) }

pub fn weekday(day: Day) -> Text { locale.date(Date.from_day_number(day), :short_weekday) }

pub fn weekday_and_date(day: Day) -> Text { "{weekday(day)}, {date(day)}" }

// Days that follow each other are joined, as in "Mar 1–3, Mar 8".
pub fn dates(days: [Day]) -> Text {
  runs_of(days).map(((first, last)) => span(first, last)).join(", ")
}

// The same for a list or a heading, which gives the year unless all the days are in this one.
pub fn full_dates(days: [Day], today: Day) -> Text {
  if days.all(day => year(day) == year(today)) { return dates(days) }
  if days.all(day => year(day) == year(days[0])) { return with_year(dates(days), days[0]) }
  runs_of(days).map(((first, last)) => span_with_years(first, last)).join("; ")
}

fn year(day: Day) -> Int { Date.from_day_number(day).year }

fn with_year(text: Str, day: Day) -> Text {
  if locale.is_month_first() { "{text}, {year(day)}" } else { "{text} {year(day)}" }
}

fn span_with_years(first: Day, last: Day) -> Text {
  if year(first) == year(last) { return with_year(span(first, last), last) }
  "{with_year(date(first), first)} – {with_year(date(last), last)}"
}

fn runs_of(days: [Day]) -> List<(Day, Day)> {
  var runs = List<(Day, Day)>()
  for day in days.sorted() {
    if runs.last()?.1 == day - 1 { runs[runs.size - 1].1 = day } else { runs.push((day, day)) }
  }

  runs
}

fn span(first: Day, last: Day) -> Text {
  if first == last { return date(first) }
  (from, to) = (Date.from_day_number(first), Date.from_day_number(last))
  if from.year_month() != to.year_month() { return "{date(first)} – {date(last)}" }
  if locale.is_month_first() { "{date(first)}–{to.day}" } else { "{from.day}–{date(last)}" }
}

pub fn ordinal(rank: Int) -> Text {
  suffix = match rank % 10 {
    _ if 11 <= rank % 100 <= 13 => "th"
    1 => "st"
    2 => "nd"
    3 => "rd"
    else => "th"
  }

  "{rank}{suffix}"
}

pub fn place(where_in_line: Place) -> Text {
  match where_in_line {
    :absent => "no hold"
    :booked => "booking"
    :held(rank) => "{ordinal(rank)} hold"
  }
}

pub table standing(of: Standing) -> Str {
  :unfilled   => "Nobody held"
  :blocked    => "Behind a booking"
  :waiting    => "Waiting"
  :challenged => "Challenged"
  :first      => "First hold"
  :booked     => "Booked"
}

pub fn countdown(deadline: Moment, now: Moment) -> Text {
  if now < deadline {
    return "{minutes((deadline - now).ms().ceil_div(60_000))} left"
  }

  late = (now - deadline).ms() / 60_000
  if late == 0 { "Time's up" } else { "{minutes(late)} overdue" }
}

fn minutes(count: Int) -> Text {
  if count < 60 { return "{count}m" }
  if count <= 48 * 60 { "{count / 60}h {(count % 60).zero_pad(2)}m" } else { "{count / 1440} days" }
}

pub fn money(book: Book, cents: Int) -> Text {
  locale.money_minor(cents, book.terms.currency.name.upper_ascii())
}

pub fn cost(book: Book, cents: Int) -> Text {
  if cents == 0 { "There's no fee." } else { "Cancellation fees come to {money(book, cents)}." }
}

// Joins whichever of these aren't empty.
pub fn facts(parts: [Text]) -> Text { parts.filter(part => not part.is_empty()).join(" · ") }

pub fn about_person(book: Book, who: Person) -> Text {
  facts([who.role, "{money(book, who.rate)} a day", who.contact])
}

pub fn about_job(it: Job, today: Day) -> Text {
  when: Text = if it.days.is_empty() { "Called off" } else { full_dates(it.days, today) }
  facts([if it.is_outside { it.title } else { it.company }, when])
}

pub fn person(book: Book, id: PersonId) -> Text { book.people.get(id)?.name else "Someone" }

pub fn job(book: Book, id: JobId) -> Text { book.jobs.get(id)?.name() else "A job" }

// For a bar that's one day wide: "Harbor Lights" is "HL", and "Redwing" is "Red".
pub fn short_name(name: Str) -> Text {
  parts = name.split(' ').list().filter(part => not part.is_empty())
  if parts.size == 1 {
    first_chars(name, 3)
  } else {
    parts.map(part => first_chars(part, 1)).join("")
  }
}

fn first_chars(text: Str, count: Int) -> Text {
  var start = ""
  for char in text.chars {
    if start.char_count() < count { start.push_char(char) }
  }

  start
}

pub fn shift(book: Book, change: Shift) -> Text {
  (name, who, when) = (job(book, change.job), person(book, change.person), dates(change.days))
  match change.kind() {
    :left => "{name} gives up its {place(change.from)} on {who}, {when}."
    :joined => "{name} gets {place(change.to)} on {who}, {when}."
    :booked => "{name} books {who}, {when}."
    :promoted => "{name} moves up to {place(change.to)} on {who}, {when}."
    :dropped_back => "{name} drops to {place(change.to)} on {who}, {when}."
  }
}

pub fn fee(book: Book, owed: Fee) -> Text {
  "{person(book, owed.spot.person)} is owed {money(book, owed.amount)} for {date(owed.spot.day)}."
}

fn credit(book: Book, credited: Fee) -> Text {
  (who, amount) = (person(book, credited.spot.person), money(book, credited.amount))
  "{who}'s fee of {amount} for {date(credited.spot.day)} is credited."
}

pub fn effects(book: Book, found: Effects) -> List<Text> {
  shifts = found.shifts.sorted_by(it => Int(it.kind()))
  shifts.map(it => shift(book, it))
    + found.fees.map(it => fee(book, it))
    + found.credits.map(it => credit(book, it))
}
