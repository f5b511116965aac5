// Another tab saves. This one may not hear of it, as when it's frozen in the background.
import json
import test_tabs { BrowserTab }
import ../rules/book { Book }
import ../store { Saved }
import ./reading { saved_book }

pub fn save_from_another_tab(tab: BrowserTab, theirs: Saved, is_heard: Bool = true) {
  tab.store(:local, "book", json.encode(theirs), is_heard: is_heard)
}

// It replaces the whole book, and leaves no log.
pub fn put_book(tab: BrowserTab, book: Book) { save_from_another_tab(tab, Saved { book }) }

// It changes the book that's saved. This returns what's saved afterward.
pub fn in_another_tab(
  tab: BrowserTab,
  make_change: fn(edit Book),
  is_heard: Bool = true,
) -> ignorable Saved {
  var theirs = saved_book(tab)
  make_change(edit theirs.book)
  save_from_another_tab(tab, theirs, is_heard: is_heard)
  theirs
}
