// Where the other screens point to the calls.
import test_tabs { BrowserTab, css, open_tab }
import ./helpers/doing { move_harbor, on_job, release_rosa, tell }

with test_tabs

const everyone: List<Text> = [
  "Ana Okafor", "Jonas Weir", "Kofi Mensah", "Marco Bellini", "Noor Haddad", "Priya Raman",
  "Rosa Delgado", "Tess Lindqvist",
]

fn marked(tab: BrowserTab) -> List<Text> { everyone.filter(name => tab.is_visible("Call {name}")) }

fn yet_to_hear(tab: BrowserTab, title: Str) -> List<Text> {
  on_job(tab, title, [])
  tab.texts(css(".yet-to-hear"))
    .map(it => it.replace(" yet to hear about this shoot. See the calls", ""))
}

test "the board marks whoever has news, and a crew sheet only those with news of that shoot" {
  tab = open_tab("/")
  expect marked(tab) == []
  on_job(tab, "Field Notes", ["Hold on Ana Okafor", "Challenge", "Close"])
  expect marked(tab) == ["Ana Okafor"]
  for title in ["Harbor Lights", "Parallax"] {
    on_job(tab, title, [])
    expect marked(tab) == [] and tab.is_visible("Hold on Ana Okafor")
  }

  tab.click("Board")
  expect marked(tab) == ["Ana Okafor"]
  tell(tab, "Ana Okafor")
  tab.click("Board")
  expect marked(tab) == []
}

test "a mark leads to that person's call, even far down the list" {
  tab = open_tab("/")
  tab.resize(1280, 500)
  move_harbor(tab)
  if each(false, true) { tab.click("Board") }
  tab.click("Call Rosa Delgado")
  expect tab.texts(css(".sought h2")) == ["Rosa Delgado"]
  (call, bar) = (tab.bounding_box(css(".sought")), tab.bounding_box(css(".masthead")))
  expect call.y >= bar.y + bar.height and call.y + call.height <= 500.0
}

test "a shoot's page counts those who have yet to hear, including any whom it has let go" {
  tab = open_tab("/")
  expect yet_to_hear(tab, "Harbor Lights") == []
  move_harbor(tab)
  expect yet_to_hear(tab, "Harbor Lights") == ["6 people have"]
  on_job(tab, "Field Notes", ["Call off", "Call off and release everyone"])
  expect yet_to_hear(tab, "Field Notes") == ["5 people have"]
  expect yet_to_hear(tab, "Night Market") == []
  tab.click("Undo")
  tab.click("Undo")
  release_rosa(tab)
  expect yet_to_hear(tab, "Harbor Lights") == ["1 person has"]
}

test "the calls and their marks fit a phone" {
  set_time_limit(120s)
  tab = open_tab("/")
  move_harbor(tab)
  tab.resize(360, 740)
  for address in ["/", "/shoots/1", "/calls"] {
    tab.visit(address)
    expect not tab.overflows_horizontally(css("html"))
  }
}
