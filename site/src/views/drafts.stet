// What an open form does when its record changes under it, as when another tab saves.

// A field that hasn't been edited takes the new value, so that saving doesn't put the old one back.
pub fn follow<T: Equal + Copy + Owned>(edit field: T, was: T, now: T) {
  if field == was { field = copy now }
}
