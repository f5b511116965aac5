import test_tabs { css, open_tab }
import ./helpers/cast { harbor_news }
import ./helpers/doing { click_each, on_job, tell }
import ./helpers/reading { callees, fees_listed, said_to }

with test_tabs

test "new terms set the next fees, which are listed and logged" {
  tab = open_tab("/fees")
  expect tab.is_visible("No cancellation has cost anything yet.")
  tab.type("Notice for the whole rate", "2")
  tab.type("Notice for a part", "3")
  tab.type("Percentage", "25")
  tab.type("Currency", "GBP")
  tab.click("Save terms")

  // Ana is booked for 2, 3 and 4 days from now.
  tab.visit("/shoots/1")
  tab.click("Hold on Ana Okafor")
  tab.click("Release")
  tab.click("Cancel booking")
  tab.visit("/fees")
  expect tab.texts(css(".figure")) == ["£1,750.00 in all"]
  expect tab.texts(css("tbody tr > *")).chunks(5).map(row => row.join(" | ")) == [
    "Ana Okafor | Harbor Lights | Mar 4, 2027 | Mar 1, 2027 | £350.00",
    "Ana Okafor | Harbor Lights | Mar 3, 2027 | Mar 1, 2027 | £1,400.00",
  ]

  tab.click("Log")
  expect tab.texts(css("li b")) == ["Harbor Lights released Ana Okafor", "The terms were changed"]
  tab.type("Search the log", "redwing")
  expect tab.texts(css("li div > *")) == [
    "Harbor Lights released Ana Okafor",
    "Harbor Lights gives up its booking on Ana Okafor, Mar 3–5.",
    "Redwing moves up to 1st hold on Ana Okafor, Mar 3–4.",
    "Ana Okafor is owed £1,400.00 for Mar 3.",
    "Ana Okafor is owed £350.00 for Mar 4.",
  ]
}

test "undoing new terms puts the old ones back in their form" {
  tab = open_tab("/fees")
  tab.type("Percentage", "25")
  tab.click("Save terms")
  tab.click("Undo")
  expect tab.value("Percentage") == "50" and tab.is_disabled("Save terms")
}

test "a part can't be more than the whole" {
  tab = open_tab("/fees")
  tab.type("Notice for a part", "3")
  tab.type("Percentage", "150")
  tab.press("enter")
  expect tab.is_disabled("Undo")
}

test "a new currency converts nothing, and makes no call" {
  tab = open_tab("/")
  on_job(tab, "Harbor Lights", ["Hold on Priya Raman", "Release", "Cancel booking"])
  tell(tab, "Priya Raman")
  tab.click("Fees")
  tab.type("Currency", "GBP")
  tab.click("Save terms")
  expect fees_listed(tab).last() == "£1,350.00 in all" and callees(tab) == []
}

test "giving way logs the hold that moves up before the one that drops, and makes a call" {
  tab = open_tab("/")
  on_job(tab, "Harbor Lights", ["Hold on Kofi Mensah", "Give way", "Close", "Log"])
  expect tab.texts(css("li div > *")) == [
    "Harbor Lights gave way on Kofi Mensah",
    "Redwing moves up to 1st hold on Kofi Mensah, Mar 3–4.",
    "Harbor Lights drops to 2nd hold on Kofi Mensah, Mar 3–4.",
  ]

  expect said_to(tab, "Kofi Mensah")
    == "{harbor_news} We now have second hold on you as Sound mixer for Mar 3–4."
}

test "a toast gives a change's summary, and the holds that move up" {
  (steps, toast) = each(
    (["Hold on Rosa Delgado", "Release"], "Harbor Lights released Rosa Delgado."),
    (
      ["Hold on Kofi Mensah", "Release"],
      "Harbor Lights released Kofi Mensah. Redwing moves up to 1st hold on Kofi Mensah, Mar 3–4.",
    ),
    (
      ["Call off", "Call off and release everyone"],
      "Harbor Lights was called off. 2 waiting holds move up.",
    ),
  )

  tab = open_tab("/shoots/1")
  click_each(tab, steps)
  expect tab.is_visible(toast)
}
