// Who has a call, and what it says.
import test_tabs { css, open_tab, wait }
import ./helpers/cast { harbor_news }
import ./helpers/doing { click_each, move_harbor, on_job }
import ./helpers/reading { callees, said_to }

with test_tabs

test "the sample opens with everyone told" { expect callees(open_tab("/")) == [] }

test "a move makes a call for everyone on the shoot, with the soonest news first" {
  tab = open_tab("/")
  move_harbor(tab)
  expect callees(tab) == ["Ana", "Kofi", "Marco", "Priya", "Rosa", "Noor"]
  expect tab.texts(css(".contact"))[..2] == ["555-0101", "555-0158"]
  expect said_to(tab, "Ana Okafor")
    == "{harbor_news} We've canceled your booking for Mar 3–5. "
      + "We now have first hold on you as Cinematographer for Mar 15–17. "
      + "We owe you a cancellation fee of $2,100.00 for Mar 3–5."
  tab.click("Copy the message for Noor Haddad")
  expect tab.copied()
    == "Hi Noor Haddad,\n\n{harbor_news} We've released our hold on you for Mar 5. "
      + "We now have first hold on you as Drone pilot for Mar 17."
}

test "another company's step is only news if it changes our place, and an edit never is" {
  set_time_limit(120s)
  tab = open_tab("/")
  on_job(tab, "Redwing", ["Hold on Kofi Mensah", "Withdraw the challenge", "Close"])
  on_job(tab, "Parallax", ["Hold someone"])
  tab.type("Person", "Priya Raman · First AD · held elsewhere")
  click_each(tab, ["Place hold", "Crew", "Edit Ana Okafor"])
  tab.type("Rate for a day", "1500")
  click_each(tab, ["Save", "Fees"])
  tab.type("Percentage", "25")
  tab.click("Save terms")
  on_job(tab, "Harbor Lights", ["Options for Drone pilot", "Needed on Mar 3"])
  tab.press("escape")
  tab.click("Edit")
  tab.type("Title", "Harbor Nights")
  click_each(tab, ["Save", "Log"])
  expect tab.count(css("li b")) == 6 and callees(tab) == []

  on_job(tab, "Redwing", ["Hold on Marco Bellini", "Release"])
  expect callees(tab) == ["Marco"]
  expect said_to(tab, "Marco Bellini")
    == "Here's the latest on Harbor Nights. We now have first hold on you as Gaffer for Mar 3–4."
}

test "our challenge is news until it's withdrawn" {
  tab = open_tab("/")
  on_job(tab, "Field Notes", ["Hold on Ana Okafor", "Challenge", "Close"])
  expect said_to(tab, "Ana Okafor")
    == "Here's the latest on Field Notes. "
      + "We're challenging for Mar 11–12, so please ask the job ahead of us to book or release you by 9:00 AM on Mar 2."
  on_job(tab, "Field Notes", ["Withdraw"])
  expect callees(tab) == []
}

test "on a day that's over, only the fee is still news" {
  first = open_tab("/")
  on_job(first, "Harbor Lights", ["Hold on Rosa Delgado", "Release"])
  on_job(first, "Harbor Lights", ["Hold on Priya Raman", "Release", "Cancel booking"])
  first.close()
  fee = "We owe you a cancellation fee of $1,350.00 for Mar 3–5."
  wait(3 * 24h)
  thursday = open_tab("/")
  expect said_to(thursday, "Rosa Delgado")
    == "{harbor_news} We've released our hold on you for Mar 4–5."
  expect said_to(thursday, "Priya Raman")
    == "{harbor_news} We've canceled your booking for Mar 4–5. {fee}"
  expect callees(thursday) == ["Priya", "Rosa"]
  thursday.close()
  wait(2 * 24h)
  saturday = open_tab("/")
  expect callees(saturday) == ["Priya"]
    and said_to(saturday, "Priya Raman") == "{harbor_news} {fee}"
}
