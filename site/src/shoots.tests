import test_tabs { css, open_tab }

with test_tabs

test "each shoot's card says how secure its roles are" {
  tab = open_tab("/shoots")
  expect tab.texts(css(".shoot h2")) == ["Harbor Lights", "Night Market", "Field Notes"]
  expect tab.texts(css(".verdict")) == ["At risk", "Short of crew", "At risk"]
  expect tab.texts(css(".meter small"))
    == ["4 of 6 roles secure", "3 of 4 roles secure", "3 of 4 roles secure"]
  expect tab.texts(css(".shoot:first-child .standing"))
    == ["Booked", "Booked", "Waiting", "Challenged", "First hold", "First hold"]
  expect tab.count(css(".shoot:first-child .meter [data-standing=booked]")) == 2
}

test "a shoot's page shows each day's place, and its sums follow a booking" {
  tab = open_tab("/shoots")
  tab.click("Harbor Lights")
  expect tab.texts(css("[aria-label=Gaffer] .cell > span"))
    == ["Behind Redwing", "Behind Redwing", "First hold"]
  expect tab.texts(css("small.cell")) == ["Not needed", "Not needed"]
  expect tab.texts(css(".figure")) == ["$6,900.00", "$3,450.00", "$0.00"]
  tab.click("Hold on Kofi Mensah")
  tab.click("Book")
  tab.click("Close")
  expect tab.texts(css(".figure")) == ["$9,000.00", "$4,500.00", "$0.00"]
  expect tab.is_visible("5 of 6 roles secure")
}

test "an outside job lists its people, but no money" {
  tab = open_tab("/shoots")
  tab.click("Blue Door")
  expect tab.count(css("button.candidate")) == 3 and tab.count(css(".figure")) == 0
  tab.visit("/shoots/99")
  expect tab.is_visible("See all shoots")
}
