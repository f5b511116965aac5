// A fee is credited when its shoot books that person for that day again.
import test_tabs { BrowserTab, css, open_tab }

with test_tabs

fn click_each(tab: BrowserTab, targets: [Text]) {
  for target in targets { tab.click(target) }
}

fn total_of_fees(tab: BrowserTab) -> Text {
  tab.click("Fees")
  tab.texts(css(".figure"))[0]
}

test "a shoot that moves away and back owes nothing to those whom it books again" {
  tab = open_tab("/shoots/1")
  click_each(tab, ["Move", "Start Mar 15: 6 of 6 secure, $3,450.00 in fees", "Move to these days"])
  click_each(tab, ["Move", "Mar 3", "Mar 4", "Mar 5", "Mar 15", "Mar 16", "Mar 17"])
  expect tab.texts(css(".preview .figure")) == ["$0.00"]
  tab.click("Move to these days")
  expect tab.texts(css(".figure")) == ["$0.00", "$0.00", "$3,450.00"]
  tab.click("Book first holds")
  expect tab.is_visible("This books Priya Raman, Rosa Delgado, and Noor Haddad, for $5,450.00.")
  tab.click("Book them")
  expect total_of_fees(tab) == "$2,100.00 in all"
}
