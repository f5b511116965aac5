import test_tabs { css, open_tab, wait }
import ./helpers/opening { open_an_hour_before_midnight }
import ./helpers/reading { holds_on }

with test_tabs

test "the board draws each hold at its rank and over its days" {
  tab = open_tab("/")
  expect holds_on(tab, "Marco Bellini") == [
    "Redwing: 1st hold, Mar 2",
    "Redwing: 1st hold, Mar 3–4",
    "Harbor Lights: 2nd hold, Mar 3–4",
    "Harbor Lights: 1st hold, Mar 5",
    "Blue Door: 1st hold, Mar 6–9",
    "Field Notes: 1st hold, Mar 11–13",
  ]

  bar = css(`[aria-label="Harbor Lights: 2nd hold on Marco Bellini, Mar 3–4"]`)
  expect tab.attribute(bar, "style") == "grid-area: 2 / 3 / auto / span 2;"
  expect tab.attribute(css(".strip:last-child"), "style") == "grid-area: 1 / 11 / auto / span 3;"
  expect tab.texts(css(".strip small")) == ["4 of 6 secure", "3 of 4 secure", "3 of 4 secure"]
}

test "the board pages by the week, and follows the date past midnight" {
  tab = open_an_hour_before_midnight()
  tab.click("Next week")
  expect tab.texts(css("h1")) == ["Mar 8–21"]
  expect tab.texts(css(".strip b")) == ["Night Market", "Field Notes"]
  tab.click("Today")
  wait(61m)
  expect tab.texts(css("h1")) == ["Mar 2–15"]
}

test "the board narrows to a role" {
  tab = open_tab("/")
  tab.type("Find crew", "gaff")
  expect tab.texts(css(".who b")) == ["Marco Bellini", "Tess Lindqvist"]
  tab.type("Find crew", "juggler")
  expect tab.is_visible("Nobody has that name or role.")
}
