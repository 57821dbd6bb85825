import test_tabs { css, open_tab }

with test_tabs

test "only the compromises that work are offered" {
  tab = open_tab("/")
  expect tab.texts(css("#clip-copenhagen .ways a"))
    == ["Drop streaming", "End by 31 Aug 2027", "Wait until 2 Sep 2027"]
  expect tab.texts(css("#clip-stockholm .ways a")) == ["End by 28 Feb 2028", "Settle for 14 s"]
  expect tab.texts(css("#clip-reykjavik .ways a")) == ["Drop Iceland", "Settle for 11 s"]
  expect tab.texts(css("#clip-aarhus .ways a")) == ["Drop streaming"]
  expect tab.count(css("#clip-tromso .ways, .group-ready .ways")) == 0
}

test "a compromise changes the search and opens the clip, and Back undoes it" {
  tab = open_tab("/")
  tab.click("End by 28 Feb 2028")
  expect tab.value("Last day") == "2028-02-28"
  expect tab.texts(css(".extent, .cut h2")) == ["Your cut: 0:00–0:46, 46 seconds", "Cleared to air"]
  tab.back()
  expect tab.value("Last day") == "2028-02-29"
}

test "an outlet's own dates are narrowed too, and never widened" {
  tab = open_tab("/?on=tv.streaming_2027-03-01_2028-02-29&dates=2027-03-01_2027-03-07")
  tab.click(css("#clip-copenhagen a", text: "End by 31 Aug 2027"))
  expect tab.value("Last day of streaming") == "2027-08-31"
  expect tab.value("Last day") == "2027-03-07"
}
