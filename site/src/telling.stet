// The calls that are still to be made.
import locale
import ./call_words
import ./clock
import ./rules/news { News }
import ./rules/records { Person }
import ./store

// Everyone who has an open call, with what they have yet to hear.
pub live news_for = store.book.untold(clock.today).group_by(it => it.topic.spot.person)

pub data Call { person: Person, news: List<News>, message: Text }

// By the earliest day that has news, and then by name.
pub fn open_calls() -> List<Call> {
  var calls = @news_for.map((id, news) => {
    person = store.book.people[id]
    Call { person, news, message: call_words.message(store.book, person.name, news, clock.today) }
  })

  locale.sort_by(edit calls, call => call.person.name)
  calls.sorted_by(call => call.news.map(it => it.topic.spot.day).min() else panic("it has news"))
}
