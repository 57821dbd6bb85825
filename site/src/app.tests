import test_tabs { css, open_tab }

with test_tabs

test "every screen fits a phone, where the search folds away" {
  set_time_limit(120s)
  tab = open_tab("/?page=bergen")
  tab.resize(360, 740)
  tab.click("Add to cut list")
  for page in ["cuts", "tromso", "stockholm", ""] {
    tab.visit("/?page={page}")
    expect not tab.overflows_horizontally(css("html"))
  }

  expect not tab.is_visible("Scandinavia")
  tab.click("Change the search")
  expect tab.is_visible("Scandinavia")
}

test "no screen panics under random use" {
  set_time_limit(120s)
  open_tab("/?page={each("", "bergen", "tromso", "cuts")}").run_random_steps(30)
}
