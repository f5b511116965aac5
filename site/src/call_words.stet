// What to say to someone, in words that can be sent as they stand. A message is made from their
// news alone, which has nothing of outside jobs or of other people.
import locale
import ./clock
import ./rules/basics { Day }
import ./rules/book { Book }
import ./rules/news { News }
import ./rules/points { Item }
import ./words

pub fn message(book: Book, name: Str, news: [News], today: Day) -> Text {
  paragraphs = points.sections(news).map(section => {
    sentences = section.items.map(item => sentence(book, item, today))
    "Here's the latest on {words.job(book, section.job)}. {sentences.join(" ")}"
  })

  "Hi {name},\n\n{paragraphs.join("\n\n")}"
}

// Whether one of the log's details is a message, which has its greeting on a line of its own. Any
// other is a single line. The log can't mark them instead, since a detail is saved as plain text,
// and the messages in books and backups that are already saved would have no mark.
pub fn is_message(detail: Str) -> Bool { detail.has('\n') }

fn sentence(book: Book, item: Item, today: Day) -> Text {
  (days, sum) = (words.full_dates(item.days, today), words.money(book, item.fees))
  match item.point {
    :canceled => "We've canceled your booking for {days}."
    :released => "We've released our hold on you for {days}."
    :booked(role, rate) =>
      "You're now booked as {role} at {words.money(book, rate)} a day for {days}."
    :held(rank, role) => "We now have {spelled_out(rank)} hold on you as {role} for {days}."
    :challenged(deadline) => "We're challenging for {days}, so please ask the job ahead of us to book or release you by {due(deadline, today)}."
    :new_deadline(deadline) =>
      "Our challenge for {days} has a new deadline of {due(deadline, today)}."
    :challenge_ended => "Our challenge for {days} has ended."
    :new_fee => "We owe you a cancellation fee of {sum} for {days}."
    :changed_fee(amount) if item.days.size > 1 =>
      "Your cancellation fee for {days} is now {words.money(book, amount)} a day, or {sum} in all."
    :changed_fee(_) => "Your cancellation fee for {days} is now {sum}."
    :credited => "The cancellation fee of {sum} for {days} is credited, so we no longer owe it."
  }
}

const ranks: List<Text> = [
  "first", "second", "third", "fourth", "fifth", "sixth", "seventh", "eighth", "ninth",
]

fn spelled_out(rank: Int) -> Text { ranks.get(rank - 1) else words.ordinal(rank) }

fn due(deadline: Moment, today: Day) -> Text {
  "{locale.moment_time(deadline)} on {words.full_dates([clock.day_of(deadline)], today)}"
}
