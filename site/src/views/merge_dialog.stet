// Picks the entry that another is merged into.
import locale
import ../merging
import ../rules/basics { PersonId }
import ../rules/merge { Merge }
import ../rules/records { Person }
import ../store
import ../words
import ./modal { FormFooter, Modal }

// It stays open if another tab removes either entry, so that it can say so.
pub view MergeDialog(from: PersonId) {
  var kept_id: Int? = none
  var was_sent = false
  live person = store.book.people.get(from)
  live merge = @kept_id.map(id => Merge { from, into: PersonId(id) })
  live problem: Text? = if @merge is some(chosen) {
    merging.problem(chosen)
  } else if @was_sent {
    "Choose the entry to keep."
  } else {
    none
  }

  fn send() {
    @was_sent = true
    if @merge is some(chosen) and @problem is none { merging.ask_to_merge(chosen) }
  }

  <Modal
    title="Merge {@person?.name else "this entry"} into…"
    subtitle={@person.map(it => words.about_person(store.book, it)) else ""}
  >
    <form on.submit={send()}>
      <label>
        "Entry to keep"
        <select autofocus aria-label="Entry to keep" value={edit @kept_id}>
          <option value="">"Choose someone"</option>
          for choice in everyone_but(from) {
            <option value={Int(choice.id)}>
              {words.facts([choice.name, choice.role, choice.contact])}
            </option>
          }
          if @merge is some(chosen) and not store.book.people.has(chosen.into) {
            <option value={Int(chosen.into)}>"No longer in the book"</option>
          }
        </select>
        <small>"It keeps its name, usual role and rate, and gets this one's holds and fees."</small>
      </label>
      <FormFooter submit="Merge" problem={@problem}/>
    </form>
  </Modal>
}

fn everyone_but(id: PersonId) -> List<Person> {
  var people = store.book.people.values().filter(person => person.id != id)
  locale.sort_by(edit people, person => person.name)
  people
}
