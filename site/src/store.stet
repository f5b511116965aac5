// The book that's open, which is kept in this browser, with its log and its undo history.
import json { Json }
import locale
import router
import storage
import tab
import extra/undo
import widgets/dialog
import widgets/toasts
import ./clock
import ./rules/book { Book }
import ./rules/effects
import ./sample
import ./words

const storage_key = "book"

// A browser gives a site only a few megabytes, so the oldest entries are dropped.
pub const max_log_entries = 500

pub data Entry { at: Moment, summary: Text, details: List<Text> }
pub data Saved { book: Book, log: List<Entry> = [], is_sample: Bool = false }
pub Saved is Json

// What a change has to say after its summary: the `details` for the log, a `remark` for the toast,
// and the names of those whom it marked told, for Undo's question.
pub data Report { details: List<Text>, remark: Text? = none, just_told: List<Text> = [] }

// A book that Undo or Redo can go to, and whom the step that led to it marked told.
data Version { saved: Saved, just_told: List<Text> }

var first_visit = fresh_sample()
var history = undo.History<Version>.new(max_steps: 50)
var just_told = List<Text>()

// Undo puts back a whole book, which would erase what another tab has done since.
live slot =
  storage.slot(storage_key, @first_visit, shows_notice: false, on.outside_change: @history.clear())

pub live saved = @slot.value
pub live book = @slot.value.book
pub live can_undo = @history.can_undo()
pub live can_redo = @history.can_redo()
pub live has_save_failed = @slot.has_failed
pub live is_unreadable = @slot.is_unreadable

live leaving = router.hold_before_leaving(@has_save_failed, "Leave without saving?")

// Changes that aren't saved go with the page, but not with a move to another of its screens.
task allow_other_screens {
  run while @leaving.is_held

  @leaving.go_on()
}

pub fn fresh_sample() -> Saved {
  Saved { book: sample.book(clock.today, clock.now), is_sample: true }
}

pub fn saved_text() -> Text { Storage.get(:local, storage_key) else "" }

// A tab that's frozen in the background isn't told when another saves, and its clock falls behind.
pub fn catch_up() {
  @slot.read_again()
  clock.tick()
}

// Otherwise it would quote fees, and preview moves, from a book that's out of date.
task catch_up_when_shown {
  run while tab.visible

  catch_up()
}

// Whether the book may be changed. If it may not, this says why. Every fee, preview and check came
// from the book and the date on the screen, so a change only goes ahead if those are still right.
fn may_change() -> Bool {
  (shown_book, shown_day) = (copy @book, clock.today)
  catch_up()
  reason = if @slot.is_unreadable {
    "the saved book can't be read"
  } else if @book != shown_book {
    "another tab has just changed the book. Look it over and try again"
  } else if clock.today != shown_day {
    "a new day has begun. Look it over and try again"
  } else {
    return true
  }

  toasts.show("That wasn't done, since {reason}.", kind: :warning)
  false
}

// After a failed save, the slot stops following other tabs. `set` would then erase their work,
// where `change` goes on failing.
fn save(next: Saved) { @slot.change(it => it = copy next) }

fn current() -> Version { Version { saved: @slot.value, just_told: @just_told } }

fn go_to(next: Version) {
  @just_told = next.just_told
  save(next.saved)
}

pub fn replace_all(next: Saved) {
  catch_up()
  @history.record(current())
  go_to(Version { saved: next, just_told: [] })
}

// Makes a change, and reports the holds and fees that it affected. It isn't for a merge, which
// `effects.between` can't describe.
pub fn change(summary: Str, make_change: fn(edit Book)) -> ignorable Bool {
  change_and_report(summary, make_change, report_effects)
}

// Every change goes through here, so that it's logged, announced and can be undone. `report` is
// given the book before and after. It returns false if the change is refused, so that a form can
// stay open with what was typed.
pub fn change_and_report(
  summary: Str,
  make_change: fn(edit Book),
  report: fn(Book, Book) -> Report,
) -> ignorable Bool {
  if not may_change() { return false }
  before = current()
  var after = copy before.saved
  make_change(edit after.book)
  if after.book == before.saved.book { return true }

  after.book.drop_old_news(clock.today)
  Report { details, remark, just_told: told } = report(before.saved.book, after.book)
  after.log.insert(0, Entry { at: clock.now, summary, details })
  after.log.truncate(max_log_entries)
  toasts.show(if remark is some(text) { "{summary}. {text}" } else { "{summary}." })
  @history.record(before)
  go_to(Version { saved: after, just_told: told })
  true
}

fn report_effects(before: Book, after: Book) -> Report {
  found = effects.between(before, after)
  remark: Text? = match found.of_kind(:promoted) {
    [] => none
    [only] => words.shift(after, only)
    several => "{several.size} waiting holds move up."
  }

  Report { details: words.effects(after, found), remark }
}

pub action undo_change() {
  skip if running

  if not may_change() or not @can_undo { return }
  var version = current()
  if not version.just_told.is_empty() {
    if not await agrees_to_reopen(version.just_told) or not may_change() { return }
    if current() != version {
      toasts.show("That wasn't undone, since the book has changed meanwhile.", kind: :warning)
      return
    }
  }

  if not @history.undo(edit version) { return }
  go_to(version)
  toasts.show("Undone.")
}

fn agrees_to_reopen(names: [Text]) -> Bool {
  (was, calls) = if names.size == 1 { ("was", "call") } else { ("were", "calls") }
  await dialog.confirm(
    "Reopen the {calls}?",
    detail: "{locale.list(names)} {was} told. Undo can't unsay that, and only puts their {calls} back on the list.",
    accept: "Reopen",
  )
}

pub fn redo_change() {
  if not may_change() { return }
  var version = current()
  if not @history.redo(edit version) { return }
  go_to(version)
  toasts.show("Redone.")
}
