// What has been done to the book and what followed from it, with the newest first.
import locale
import text_search
import ../call_words
import ../store { Entry }
import ./layout { Layout }

view LogOfChanges(edit search: Text = "") at "/log" in Layout {
  live found = store.saved.log.filter(entry => mentions(entry, @search))

  <title>"Log · Crew Holds Book"</title>
  <header class="heading">
    <hgroup>
      <h1>"Log"</h1>
      <p>"The last {store.max_log_entries} changes, and what followed from each."</p>
    </hgroup>
    <input
      class="end search"
      type="search"
      aria-label="Search the log"
      placeholder="Search"
      value={edit @search}
    />
  </header>
  <div class="card">
    if store.saved.log.is_empty() {
      <p class="empty">"Holds, bookings, releases and moves will be listed here."</p>
    } else if @found.is_empty() {
      <p class="empty">"Nothing in the log mentions that."</p>
    }
    <ol>
      for i, entry in @found key i {
        <li>
          <small class="muted">{locale.date_time(entry.at)}</small>
          <div>
            <b>{entry.summary}</b>
            for j, detail in entry.details key j {
              <p class="muted" class.message={call_words.is_message(detail)}>{detail}</p>
            }
          </div>
        </li>
      }
    </ol>
  </div>
}

fn mentions(entry: Entry, search: Str) -> Bool {
  text_search.contains(entry.summary, search)
    or entry.details.any(it => text_search.contains(it, search))
}
