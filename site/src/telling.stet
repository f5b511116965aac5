// The calls that are still to be made.
import locale
import widgets/dialog
import widgets/toasts
import ./call_words
import ./clock
import ./rules/basics { JobId, PersonId }
import ./rules/news { News }
import ./rules/records { Person }
import ./store { Report }

// Everyone who has an open call, with what they have yet to hear.
pub live news_for = store.book.untold(clock.today).group_by(it => it.topic.spot.person)

pub fn has_news_of(person: PersonId, job: JobId) -> Bool {
  @news_for.get(person) is some(news) and news.any(it => it.topic.job == job)
}

// How many have yet to hear about this shoot, whether or not it still holds them.
pub fn yet_to_hear(job: JobId) -> Int { @news_for.count((person, _) => has_news_of(person, job)) }

pub data Call { person: Person, news: List<News>, message: Text }

// By the earliest day that has news, and then by name.
pub fn open_calls() -> List<Call> {
  var calls = @news_for.map((id, news) => {
    person = store.book.people[id]
    Call { person, news, message: call_words.message(store.book, person.name, news, clock.today) }
  })

  locale.sort_by(edit calls, call => call.person.name)
  calls.sorted_by(call => call.news.map(it => it.topic.spot.day).min() else panic("it has news"))
}

// The store refuses if the screen is out of date, so this covers just the news that was shown.
pub fn mark_told(calls: [Call]) {
  summary = if calls is [only] {
    "{only.person.name} was told"
  } else {
    "{calls.size} people were told"
  }

  report = Report {
    details: calls.map(call => call.message),
    just_told: calls.map(call => call.person.name),
  }

  store.change_and_report(
    summary,
    it => {
      for call in calls { it.mark_told(call.person.id) }
    },
    (_, _) => report,
  )
}

pub action mark_everyone_told() {
  skip if running

  var calls = open_calls(), has_changed = false
  while not calls.is_empty() {
    if not await agrees_all_were_told(calls, has_changed) { return }

    // Midnight or another tab may have changed the news while the question was open.
    store.catch_up()
    agreed = replace(edit calls, open_calls())
    has_changed = calls.map(call => call.news) != agreed.map(call => call.news)
    if not has_changed { return mark_told(agreed) }
  }

  toasts.show("Nobody was marked told, since there are no calls left.")
}

fn agrees_all_were_told(calls: [Call], has_changed: Bool) -> Bool {
  warning = if has_changed { "The news has changed since you were asked. " } else { "" }
  who = locale.list(calls.map(call => call.person.name))
  detail = "{warning}This closes the {if calls.size == 1 { "call" } else { "calls" }} for {who}."
  await dialog.confirm("Has everyone been told?", detail: detail, accept: "Mark them told")
}
