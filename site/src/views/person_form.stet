// Adds a freelancer, or changes, removes or merges one.
import unicode
import ../clock
import ../dialogs
import ../names
import ../rules/basics { Cents, max_cents }
import ../rules/records { Person }
import ../store
import ../telling
import ../words
import ./drafts { follow }
import ./modal { FormFooter, Modal }
import ./name_field { NameField }

type Amount = Decimal(2)

pub view PersonForm(person: Person?) {
  var name: Text = person?.name else ""
  var role: Text = person?.role else ""
  var contact: Text = person?.contact else ""
  var amount: Amount? = person.map(it => Amount.units(it.rate))
  var was_sent = false
  var seen = copy person
  live rate = if @amount is some(typed) { Cents.of(typed.units) } else { none }

  // Someone who's listed twice has two diaries, and could be booked in both.
  live is_listed =
    store.book.people.any((id, other) => id != person?.id and names.are_same(other.name, @name))
  live problem: Text? = if unicode.trim(@name).is_empty() {
    "Give their name."
  } else if @is_listed {
    "Someone of that name is in the book already."
  } else if @rate is none {
    "Give a day rate from 0 to {words.money(store.book, max_cents)}."
  } else {
    none
  }

  task follow_saved_person {
    restart on person

    (some(was), some(now)) = (replace(edit @seen, copy person), person) else return
    follow(edit @name, was.name, now.name)
    follow(edit @role, was.role, now.role)
    follow(edit @contact, was.contact, now.contact)
    follow(edit @amount, Amount.units(was.rate), Amount.units(now.rate))
  }

  fn save() {
    @was_sent = true
    cents = @rate else return
    if @problem is not none { return }
    (new_name, new_contact) = (unicode.trim(@name), unicode.trim(@contact))
    new_role = names.as_known(@role, names.roles(store.book, apart_from: person?.id))
    is_done = if person is some(saved) {
      edited = Person {
        id: saved.id,
        name: new_name,
        role: new_role,
        rate: cents,
        contact: new_contact,
      }

      store.change("{new_name}'s details were changed", it => it.update_person(edited))
    } else {
      store.change(
        "{new_name} was added",
        it => _ = it.add_person(new_name, new_role, cents, new_contact),
      )
    }

    if is_done { dialogs.close() }
  }

  <Modal title={if person is none { "New person" } else { "Edit person" }}>
    <form on.submit={save()}>
      <label>"Full name" <input autofocus value={edit @name}/></label>
      <NameField label="Usual role" text={edit @role} known={names.roles(store.book)}/>
      <label>
        "Rate for a day"
        <input aria-label="Rate for a day" inputmode="decimal" value={edit @amount}/>
        <small>"A booking keeps the rate that it was made at."</small>
      </label>
      <label>"Phone or email" <input value={edit @contact}/></label>
      if person is some(saved) and telling.news_for.has(saved.id) {
        <p class="muted">"{saved.name} can't be removed while they have an open call."</p>
      }
      <FormFooter submit="Save" problem={if @was_sent { @problem } else { none }}>
        if person is some(saved) and store.book.can_remove_person(saved.id, clock.today) {
          <button type="button" class="ghost danger" on.click={remove(saved)}>"Remove"</button>
        }
        if person is some(saved) and store.book.people.size > 1 {
          <button type="button" class="ghost" on.click={dialogs.open(:merge(saved.id))}>
            "Merge into…"
          </button>
        }
      </FormFooter>
    </form>
  </Modal>
}

fn remove(person: Person) {
  if store.change("{person.name} was removed", it => it.remove_person(person.id, clock.today)) {
    dialogs.close()
  }
}
