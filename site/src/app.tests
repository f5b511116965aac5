import test_tabs { css, open_tab }

with test_tabs

test "an unknown address leads back to the board" {
  tab = open_tab("/nowhere")
  tab.click("Back to the board")
  expect tab.address() == "/"
}

test "no order of clicks and keys makes the page panic" {
  set_time_limit(120s)
  open_tab(each("/", "/shoots/1")).run_random_steps(60)
}

test "every screen fits a phone" {
  set_time_limit(120s)
  tab = open_tab("/")
  tab.resize(360, 740)
  for address in ["/", "/shoots", "/shoots/1", "/calls", "/crew", "/fees", "/log"] {
    tab.visit(address)
    expect not tab.overflows_horizontally(css("html"))
  }
}

test "going back closes a dialog" {
  tab = open_tab("/shoots")
  tab.click("Harbor Lights")
  tab.click("Edit")
  expect tab.count(css(".modal")) == 1
  tab.back()
  expect tab.count(css(".modal")) == 0
}
