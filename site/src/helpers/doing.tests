// What the page tests have a coordinator do, through the page's own controls.
import test_tabs { BrowserTab, css, wait }
import ./reading { callees, question }

pub fn click_each(tab: BrowserTab, targets: [Str]) {
  for target in targets { tab.click(target) }
}

// Goes to a job's page, and clicks each of these.
pub fn on_job(tab: BrowserTab, title: Str, targets: [Str]) {
  wait(1s)
  click_each(tab, ["Shoots", title])
  click_each(tab, targets)
}

pub fn add_person(tab: BrowserTab, name: Str, role: Str, rate: Str) {
  click_each(tab, ["Crew", "Add person"])
  save_person_form(tab, name, role, rate)
}

pub fn save_person_form(tab: BrowserTab, name: Str, role: Str, rate: Str) {
  for (field, typed) in [("Full name", name), ("Usual role", role), ("Rate for a day", rate)] {
    tab.type(field, typed)
  }

  tab.click("Save")
}

// `job` and `person` are as Add hold lists them.
pub fn place_hold(tab: BrowserTab, job: Str, person: Str, unticked: [Str] = []) {
  click_each(tab, ["Board", "Add hold"])
  tab.type("For", job)
  tab.type("Person", person)
  click_each(tab, unticked)
  tab.click("Place hold")
}

// Moves Harbor Lights from Mar 3–5 to Mar 15–17, or back.
pub fn move_harbor(tab: BrowserTab) {
  on_job(tab, "Harbor Lights", ["Move"])
  for day in [3, 4, 5, 15, 16, 17] { tab.click("Mar {day}") }
  tab.click("Move to these days")
}

pub fn release_rosa(tab: BrowserTab) {
  on_job(tab, "Harbor Lights", ["Hold on Rosa Delgado", "Release"])
}

pub fn tell(tab: BrowserTab, name: Str) {
  _ = callees(tab)
  wait(1s)
  tab.click("Told {name}")
}

pub fn pick_to_merge(tab: BrowserTab, from: Str, into: Str) {
  wait(1s)
  click_each(tab, ["Crew", "Edit {from}", "Merge into…"])
  tab.type("Entry to keep", into)
}

// Goes as far as the question, and returns what that says.
pub fn ask_to_merge(tab: BrowserTab, from: Str, into: Str) -> Text {
  pick_to_merge(tab, from, into)
  tab.click("Merge")
  question(tab)
}

pub fn backup(tab: BrowserTab) -> Text {
  tab.click("More")
  tab.click("Download a backup")
  tab.downloads().last()?.text() else panic("a file was downloaded")
}

pub fn choose_backup(tab: BrowserTab, text: Str) {
  tab.click("More")
  tab.click("Restore a backup")
  tab.add_file("book.json", "application/json", text.bytes)
  tab.drop_files(css(".drop-zone"), ["book.json"])
}
