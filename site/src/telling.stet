// The calls that are still to be made.
import locale
import widgets/dialog
import widgets/toasts
import ./asking
import ./call_words
import ./clock
import ./rules/basics { JobId, PersonId }
import ./rules/news { News }
import ./rules/records { Person }
import ./store { Report }

// Everyone who has an open call, with what they have yet to hear.
pub live news_for = store.book.untold(clock.today).group_by(it => it.topic.spot.person)

pub fn has_news_of(person: PersonId, job: JobId) -> Bool {
  @news_for.get(person) is some(news) and news.any(it => it.topic.job == job)
}

// How many have yet to hear about this shoot, whether or not it still holds them.
pub fn yet_to_hear(job: JobId) -> Int { @news_for.count((person, _) => has_news_of(person, job)) }

pub data Call { person: Person, news: List<News>, message: Text }

// By the earliest day that has news, and then by name.
pub fn open_calls() -> List<Call> {
  var calls = @news_for.map((id, news) => {
    person = store.book.people[id]
    Call { person, news, message: call_words.message(store.book, person.name, news, clock.today) }
  })

  locale.sort_by(edit calls, call => call.person.name)
  calls.sorted_by(call => call.news.map(it => it.topic.spot.day).min() else panic("it has news"))
}

// The store refuses if the screen is out of date, so this covers just the news that was shown.
pub fn mark_told(calls: [Call]) {
  summary = if calls is [only] {
    "{only.person.name} was told"
  } else {
    "{calls.size} people were told"
  }

  report = Report {
    details: calls.map(call => call.message),
    just_told: calls.map(call => call.person.name),
  }

  store.change_and_report(
    summary,
    it => {
      for call in calls { it.mark_told(call.person.id) }
    },
    (_, _) => report,
  )
}

// It asks again if the news has changed, and says so.
pub action mark_everyone_told() {
  skip if running

  match await asking.until_settled(calls_left(), agrees_all_were_told, calls_in_place_of) {
    :yes(calls) => mark_told(calls)
    :no => {}
    :gone => toasts.show("Nobody was marked told, since there are no calls left.")
  }
}

fn calls_left() -> List<Call>? {
  calls = open_calls()
  if calls.is_empty() { none } else { calls }
}

// A new name or currency rewords a message, but isn't news. So while the news is the same, the
// calls stand as they were shown, which is what people were told and what the log keeps.
fn calls_in_place_of(agreed: List<Call>) -> List<Call>? {
  calls = try calls_left()
  if calls.map(call => call.news) == agreed.map(call => call.news) { agreed } else { calls }
}

fn agrees_all_were_told(calls: List<Call>, has_changed: Bool) -> Bool {
  warning = if has_changed { "The news has changed since you were asked. " } else { "" }
  who = locale.list(calls.map(call => call.person.name))
  detail = "{warning}This closes the {if calls.size == 1 { "call" } else { "calls" }} for {who}."
  await dialog.confirm("Has everyone been told?", detail: detail, accept: "Mark them told")
}
