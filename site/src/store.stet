// The book that's open, which is kept in this browser.
import json { Json }
import storage
import ./clock
import ./rules/book { Book }
import ./sample

pub data Saved { book: Book, is_sample: Bool = false }
pub Saved is Json

var first_visit = Saved { book: sample.book(clock.today, clock.now), is_sample: true }
live slot = storage.slot("book", @first_visit)

pub live book = @slot.value.book
