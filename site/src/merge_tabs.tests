// Merges that another tab gets in the way of.
import test_tabs { css, open_tab, wait }
import ./helpers/cast { double, harbor, noor_option, tess, tess_option }
import ./helpers/doing { ask_to_merge, pick_to_merge }
import ./helpers/opening { open_with_double }
import ./helpers/other_tab { in_another_tab }
import ./helpers/reading { question, saved_book }
import ./rules/fixtures { hold, march, monday, owe }

with test_tabs

test "a merge says why if another tab has removed either entry, and changes nothing" {
  set_time_limit(120s)
  (is_kept_one, is_asking) = (each(false, true), each(false, true))
  tab = open_with_double(_ => {})
  if is_kept_one {
    pick_to_merge(tab, "Noor Haddad", "Double · Gaffer")
  } else {
    pick_to_merge(tab, "Double", noor_option)
  }

  if is_asking { tab.click("Merge") }
  theirs = in_another_tab(tab, it => it.remove_person(double, monday), is_heard: each(false, true))
  if not is_asking { tab.click("Merge") }
  if tab.is_visible("Merge them") { tab.click("Merge them") }
  which = if is_kept_one { "to keep" } else { "that you were editing" }
  expect tab.texts(css(".problem")) == ["The entry {which} is no longer in the book."]
  expect saved_book(tab) == theirs
}

test "two tabs that merge a pair in opposite directions keep one of them" {
  first = open_with_double(it => owe(edit it, harbor, double, march(3)))
  second = open_tab("/")
  _ = ask_to_merge(first, "Double", tess_option)
  _ = ask_to_merge(second, "Tess Lindqvist", "Double · Gaffer")
  first.click("Merge them")
  merged = saved_book(first)
  second.click("Merge them")
  expect saved_book(second) == merged and merged.book.people.size == 8
  expect second.has_text(css(".toasts"), "That wasn't done. The entry to keep is no longer")
}

test "a merge asks again if another tab has changed what would go across" {
  tab = open_with_double(_ => {})
  _ = ask_to_merge(tab, "Double", tess_option)
  theirs =
    in_another_tab(tab, it => owe(edit it, harbor, double, march(3)), is_heard: each(false, true))
  tab.click("Merge them")
  expect saved_book(tab) == theirs
  expect question(tab).contains("The book has changed") and question(tab).contains(" $300.00 in")
  wait(1s)
  tab.click("Merge them")
  expect saved_book(tab).book.fees.map(it => it.spot.person) == [tess]
}

test "a yes doesn't go ahead if another tab has made a clash" {
  tab = open_with_double(_ => {})
  _ = ask_to_merge(tab, "Double", noor_option)
  theirs = in_another_tab(
    tab,
    it => hold(edit it, harbor, double, [march(5)]),
    is_heard: each(false, true),
  )
  tab.click("Merge them")
  expect saved_book(tab) == theirs
  expect tab.has_text(css(".problem"), "Harbor Lights has both entries for Mar 5")
}
