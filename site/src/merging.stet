// Merging two entries for one person: why it's refused, what it asks and what it logs.
import widgets/dialog
import widgets/toasts
import ./asking
import ./clock
import ./dialogs
import ./rules/basics { Day }
import ./rules/effects
import ./rules/fees { Fee }
import ./rules/merge { Clash, Merge }
import ./rules/records { Person }
import ./store { Report }
import ./words

// Why it can't go ahead, if it can't.
pub fn problem(merge: Merge) -> Text? {
  if not store.book.people.has(merge.from) {
    return "The entry that you were editing is no longer in the book."
  }

  if not store.book.people.has(merge.into) { return "The entry to keep is no longer in the book." }
  clashes = merge.clashes(store.book.diary, store.book.fees).sorted_by(((_, day)) => day)
  if clashes.is_empty() { return none }
  reasons = clashes
    .group_by(((clash, _)) => clash)
    .map((clash, found) => reason(clash, found.map(((_, day)) => day)))
  "These two can't be merged. {reasons.join(" ")}"
}

fn reason(clash: Clash, on_days: [Day]) -> Text {
  days = words.full_dates(on_days, clock.today)
  match clash {
    :same_job(job) => "{words.job(store.book, job)} has both entries for {days}, and no job can be in one person's line twice."
    :two_bookings(one, other) => "One is booked by {words.job(store.book, one)} and the other by {words.job(store.book, other)} for {days}, and nobody can be booked twice on one day."
    :challenge(job) => "{words.job(store.book, job)}'s challenge for {days} has to be settled first, since the other entry has a booking or a challenge then."
    :two_fees(job) => "{words.job(store.book, job)} owes each entry a fee for {days}, and can't owe one person two for a day."
  }
}

// All that the question says. The log keeps its `details`.
data Preview { from: Person, into: Person, details: List<Text> }

// It's none if the merge can't go ahead.
fn preview(merge: Merge) -> Preview? {
  if not store.book.can_merge(merge) { return none }
  days =
    store.book.diary.days_of(merge.from).size.with_noun("held or booked day", "held or booked days")
  settled = merge.credit_fees(store.book.fees, store.book.diary)
  owed = fees.total(settled.filter(fee => fee.spot.person == merge.from))
  across = "{days} and {words.money(store.book, owed)} in owed fees go across."
  drops = effects.places_lost_in(store.book, merge).map(it => words.shift(store.book, it))
  Preview {
    from: store.book.people[merge.from],
    into: store.book.people[merge.into],
    details: [across] + credits(merge, settled) + drops,
  }
}

// Either entry's fees may be credited, so what's still owed covers both.
fn credits(merge: Merge, settled: [Fee]) -> List<Text> {
  credited = fees.total(store.book.fees) - fees.total(settled)
  if credited == 0 { return [] }
  owed = fees.total(settled.filter(fee => merge.has(fee.spot.person)))
  [
    "{words.money(store.book, credited)} is credited, for days on which a shoot owes one entry and has the other booked, and {words.money(store.book, owed)} is still owed.",
  ]
}

// It asks again if anything in the question has changed, and says that the book has.
pub action ask_to_merge(merge: Merge) {
  skip if running

  match await asking.until_settled(preview(merge), agrees_to_merge, _ => preview(merge)) {
    :yes(agreed) => carry_out(merge, agreed)
    :no => {}
    :gone => if problem(merge) is some(why) {
      toasts.show("That wasn't done. {why}", kind: :warning)
    }
  }
}

fn carry_out(merge: Merge, agreed: Preview) {
  summary = "{agreed.from.name} was merged into {agreed.into.name}"
  report = Report { details: agreed.details }
  if store.change_and_report(summary, it => it.merge_people(merge), (_, _) => report) {
    dialogs.close()
  }
}

fn agrees_to_merge(asked: Preview, has_changed: Bool) -> Bool {
  warning = if has_changed { "The book has changed since you were asked. " } else { "" }
  await dialog.confirm(
    "Merge {asked.from.name} into {asked.into.name}?",
    detail: "{warning}{entry(asked.into)} is kept, and {entry(asked.from)} leaves the register. {asked.details.join(" ")}",
    accept: "Merge them",
  )
}

// The two may have the same name.
fn entry(person: Person) -> Text { "{person.name} ({words.about_person(store.book, person)})" }
