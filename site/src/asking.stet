// Asking before a change, when midnight or another tab may alter it while the question is open.
import ./store

// It's `gone` if there's nothing to ask about, from the start or by the time of a yes.
pub type Answer<T> = yes(T) | no | gone

// Asks about `first`. After a yes it catches up, and `look_again` is given what was agreed to and
// returns what there is to ask about now. If that differs, it asks again, and tells `agrees` that
// the question has changed. So a `yes` holds what was last shown, and that's still so.
pub fn until_settled<T: Equal + Copy + Owned>(
  take first: T?,
  agrees: fn(T, Bool) -> Bool,
  look_again: fn(T) -> T?,
) -> Answer<T> {
  var asked = first else return :gone
  var has_changed = false
  loop {
    if not await agrees(asked, has_changed) { return :no }
    store.catch_up()
    latest = look_again(asked) else return :gone
    if latest == asked { return :yes(asked) }
    asked = latest
    has_changed = true
  }
}
