// The book that's open, which is kept in this browser, with its log and its undo history.
import json { Json }
import router
import storage
import tab
import extra/undo
import widgets/toasts
import ./clock
import ./rules/book { Book }
import ./rules/effects { Effects }
import ./sample
import ./words

const storage_key = "book"

// A browser gives a site only a few megabytes, so the oldest entries are dropped.
pub const max_log_entries = 500

pub data Entry { at: Moment, summary: Text, details: List<Text> }
pub data Saved { book: Book, log: List<Entry> = [], is_sample: Bool = false }
pub Saved is Json

var first_visit = fresh_sample()
var history = undo.History<Saved>.new(max_steps: 50)

// Undo puts back a whole book, which would erase what another tab has done since.
live slot =
  storage.slot(storage_key, @first_visit, shows_notice: false, on.outside_change: @history.clear())

pub live saved = @slot.value
pub live book = @slot.value.book
pub live can_undo = @history.can_undo()
pub live can_redo = @history.can_redo()
pub live has_save_failed = @slot.has_failed
pub live is_unreadable = @slot.is_unreadable

live leaving = router.hold_before_leaving(@has_save_failed, "Leave without saving?")

// Changes that aren't saved go with the page, but not with a move to another of its screens.
task allow_other_screens {
  run while @leaving.is_held

  @leaving.go_on()
}

pub fn fresh_sample() -> Saved {
  Saved { book: sample.book(clock.today, clock.now), is_sample: true }
}

pub fn saved_text() -> Text { Storage.get(:local, storage_key) else "" }

// A tab that's frozen in the background isn't told when another saves, and its clock falls behind.
pub fn catch_up() {
  @slot.read_again()
  clock.tick()
}

// Otherwise it would quote fees, and preview moves, from a book that's out of date.
task catch_up_when_shown {
  run while tab.visible

  catch_up()
}

// Whether the book may be changed. If it may not, this says why. Every fee, preview and check came
// from the book and the date on the screen, so a change only goes ahead if those are still right.
fn may_change() -> Bool {
  (shown_book, shown_day) = (copy @book, clock.today)
  catch_up()
  reason = if @slot.is_unreadable {
    "the saved book can't be read"
  } else if @book != shown_book {
    "another tab has just changed the book. Look it over and try again"
  } else if clock.today != shown_day {
    "a new day has begun. Look it over and try again"
  } else {
    return true
  }

  toasts.show("That wasn't done, since {reason}.", kind: :warning)
  false
}

// After a failed save, the slot stops following other tabs. `set` would then erase their work,
// where `change` goes on failing.
fn save(next: Saved) { @slot.change(it => it = copy next) }

pub fn replace_all(next: Saved) {
  catch_up()
  @history.record(@slot.value)
  save(next)
}

// Every change goes through here, so that it's logged, announced and can be undone. It returns
// false if it's refused, so that a form can stay open with what was typed. The log keeps `notes`
// after what followed from the change.
pub fn change(summary: Str, make_change: fn(edit Book), notes: [Text] = []) -> ignorable Bool {
  if not may_change() { return false }
  before = copy @slot.value
  var after = copy before
  make_change(edit after.book)
  if after.book == before.book { return true }

  after.book.tidy(clock.today)
  found = effects.between(before.book, after.book)
  details = words.effects(after.book, found) + notes
  after.log.insert(0, Entry { at: clock.now, summary, details })
  after.log.truncate(max_log_entries)
  toasts.show("{summary}.{promotions(after.book, found)}")
  @history.record(before)
  save(after)
  true
}

fn promotions(changed: Book, found: Effects) -> Text {
  match found.of_kind(:promoted) {
    [] => ""
    [only] => " {words.shift(changed, only)}"
    several => " {several.size} waiting holds move up."
  }
}

pub fn undo_change() {
  if not may_change() { return }
  var value = copy @slot.value
  if not @history.undo(edit value) { return }
  save(value)
  toasts.show("Undone.")
}

pub fn redo_change() {
  if not may_change() { return }
  var value = copy @slot.value
  if not @history.redo(edit value) { return }
  save(value)
  toasts.show("Redone.")
}
