import test_tabs { css, open_tab }

with test_tabs

test "each screen's heading takes the focus when a link leads to it, and has the way back" {
  tab = open_tab("/?s=25")
  tab.click(each("Morning at the old wharf", "Cut list (0)", "Agreements (0)"))
  expect tab.is_focused(css("h1"))
  tab.click("All results")
  expect tab.texts(css("h1")) == ["2 of 12 clips have 25 seconds you can air"]
}
