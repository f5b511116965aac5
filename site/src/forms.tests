// Two tabs have the same form open, and each edits one field.
import test_tabs { BrowserTab, css, open_tab }

with test_tabs

data Form { address: Text, opener: Text?, saver: Text, edits: List<(Text, Text)> }

const forms = [
  Form {
    address: "/shoots/1",
    opener: "Edit",
    saver: "Save",
    edits: [("Title", "Harbor Nights"), ("Client", "Gull Line")],
  },
  Form {
    address: "/shoots/4",
    opener: "Edit",
    saver: "Save",
    edits: [("Company", "Bluewing"), ("Job, if you know it", "Van commercial")],
  },
  Form {
    address: "/crew",
    opener: css("tbody tr:first-child button"),
    saver: "Save",
    edits: [
      ("Full name", "Ana Okafor-Weir"), ("Usual role", "Director"), ("Rate for a day", "2000.00"),
      ("Phone or email", "555-0199"),
    ],
  },
  Form {
    address: "/fees",
    opener: none,
    saver: "Save terms",
    edits: [
      ("Notice for the whole rate", "2"),
      ("Notice for a part", "9"),
      ("Percentage", "25"),
      ("Currency", "gbp"),
    ],
  },
]

fn Form.open(self) -> BrowserTab {
  tab = open_tab(@address)
  if @opener is some(target) { tab.click(target) }
  tab
}

test "both tabs' edits are kept, whichever fields they're in" {
  set_time_limit(120s)
  form = each(forms)
  at = each(0..form.edits.size)
  (theirs, ours) = (form.edits[at], form.edits[(at + 1) % form.edits.size])
  (first, second) = (form.open(), form.open())
  first.type(ours.0, ours.1)
  second.type(theirs.0, theirs.1)
  for tab in [second, first] { tab.click(form.saver) }
  later = form.open()
  expect (later.value(theirs.0), later.value(ours.0)) == (theirs.1, ours.1)
}
