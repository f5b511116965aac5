// What can be done with the book as a whole: backing it up, restoring it and starting over.
import browser
import icons { Icon }
import json
import time { Date }
import uploads
import widgets/dialog
import widgets/menus
import ../clock
import ../dialogs
import ../names
import ../rules/book { Book }
import ../store { Saved }
import ./modal { Modal }

pub view BookMenu() {
  <menus.Menu class="icon ghost" aria-label="More">
    view label() { <Icon name={icons.ellipsis_vertical}/> }
    <menus.MenuItem on.click={download_backup()}>"Download a backup"</menus.MenuItem>
    <menus.MenuItem on.click={dialogs.open(:restore)}>"Restore a backup"</menus.MenuItem>
    <menus.MenuItem on.click={start_empty()}>"Start an empty book"</menus.MenuItem>
    <menus.MenuItem on.click={ask_to_replace("Load the sample?", store.fresh_sample())}>
      "Load the sample"
    </menus.MenuItem>
  </menus.Menu>
}

fn download(text: Str) {
  Files.download(File([text], "crew-holds-{Date.from_day_number(clock.today)}.json"))
}

// The sample only stands in for a book that can't be read, and is no backup of it.
fn download_backup() {
  store.catch_up()
  download(if store.is_unreadable { store.saved_text() } else { json.encode(store.saved) })
}

fn start_empty() {
  ask_to_replace("Start an empty book?", Saved { book: Book() })
}

action ask_to_replace(question: Text, next: Saved) {
  skip if running

  detail = if store.is_unreadable {
    "This replaces the saved book that can't be read. Undo won't bring that back, so download it first."
  } else {
    "This replaces everything in the book that's open. You can undo it until you leave the page, or another tab saves."
  }

  if await dialog.confirm(question, detail: detail, accept: "Replace", is_destructive: true) {
    dialogs.close()
    store.replace_all(next)
  }
}

pub view RestoreDialog() {
  var is_refused = false

  action read(file: File) {
    restart if running

    found = json.try_decode<Saved>((await Files.read_text(file)) else "")
    @is_refused = found is none
    if found is some(next) { ask_to_replace("Restore {Files.name(file)}?", next) }
  }

  <Modal title="Restore a backup">
    <uploads.DropZone class="empty" on.files={read(value.first() else return)}>
      <uploads.FileButton accept=".json" on.files={read(value.first() else return)}>
        "Choose a file"
      </uploads.FileButton>
      "or drop one here"
    </uploads.DropZone>
    if @is_refused {
      <p class="danger problem" role="alert">
        "That isn't a backup, or it breaks the book's rules. Nothing has changed."
      </p>
    }
  </Modal>
}

// Says so when the book on the screen isn't the person's own, isn't being saved or needs mending.
pub view BookNotice() {
  if store.has_save_failed {
    <p class="notice danger" role="alert">
      "This browser couldn't save your latest changes. If another tab has saved since, this one can't until it's reloaded. "
      <button class="link" on.click={download(json.encode(store.saved))}>
        "Download them now"
      </button>
    </p>
  } else if store.is_unreadable {
    <p class="notice danger" role="alert">
      "The book saved in this browser can't be read, so this is the sample, and it can't be changed. To go on, restore a backup or start an empty book from the ⋮ menu. "
      <button class="link" on.click={download(store.saved_text())}>
        "Download what was saved"
      </button>
    </p>
  } else if names.listed_twice(store.book) is some(name) {
    <p class="notice danger" role="alert">
      "Two people are called {name}, so one person could be booked twice. Under Crew, edit one to merge it into the other, or to rename or remove it."
    </p>
  } else if store.saved.is_sample {
    <p class="notice">
      "This is a sample. Click a hold to book, challenge or release it, or open a shoot and try moving it. "
      <button class="link" on.click={start_empty()}>"Start your own book"</button>
    </p>
  }
}
