import test_tabs { css, open_tab, role }

with test_tabs

test "dropping Iceland clears the clip that lacked it, and adding it blocks that again" {
  tab = open_tab("/")
  tab.click("Scandinavia")
  expect tab.texts(css("#clip-reykjavik .outcome")) == ["52 s cleared at 0:00–0:52."]
  tab.type("Add a country", "ice")
  tab.click(role(:option, "Iceland"))
  expect tab.count(css(".group-near_miss #clip-reykjavik")) == 1
}

test "ending the day before a gap clears a clip, and ending on it doesn't" {
  tab = open_tab("/")
  tab.type("Last day", "2027-08-31")
  expect tab.count(css(".group-ready #clip-copenhagen")) == 1
  tab.type("Last day", "2027-09-01")
  expect tab.count(css(".group-near_miss #clip-copenhagen")) == 1
  tab.click("1 month")
  expect tab.value("Last day") == "2027-03-31"
}

test "one more second drops a clip that had exactly twenty" {
  tab = open_tab("/")
  tab.type("Seconds in one piece", "21")
  expect tab.texts(css("h1")) == ["2 of 12 clips have 21 seconds you can air"]
}

test "an outlet's own dates outlast a reload, and can be given up" {
  tab = open_tab("/?in=NO")
  tab.click("Own dates for television")
  tab.type("Last day of television", "2027-03-01")
  tab.type("Footage of", "a&b=c #ø+")
  tab.reload()
  expect tab.value("Footage of") == "a&b=c #ø+"
  year = "in Norway from 1 Mar 2027 to 29 Feb 2028."
  expect tab.texts(css(".purpose"))
    == ["For television in Norway on 1 Mar 2027; and for streaming {year}"]
  tab.click("Own dates for television")
  expect tab.texts(css(".purpose")) == ["For television and streaming {year}"]
}

test "with no outlet nothing is cleared, until one is ticked again" {
  tab = open_tab("/")
  tab.click("Television")
  tab.click("Streaming")
  expect tab.texts(css("h1")) == ["Choose at least one outlet."] and tab.count(css(".result")) == 0
  tab.click("Television")
  expect tab.texts(css("h1")) == ["6 of 12 clips have 20 seconds you can air"]
}

test "a blank or mistaken field gets advice in place of results" {
  tab = open_tab("/")
  tab.type("First day", "2029-01-01")
  expect tab.texts(css("h1")) == ["The last day can’t come before the first."]
  tab.type("First day", "")
  expect tab.texts(css("h1")) == ["Give both a first day and a last day."]
  expect tab.is_disabled("1 year")
  tab.type("Seconds in one piece", "2.5")
  expect tab.texts(css("h1")) == ["Say how many whole seconds you need, from 1 up."]
}

test "a damaged link clears nothing" {
  expect open_tab("/?in=XX").texts(css("h1")) == ["Choose at least one country."]
  expect open_tab("/?on=tv_2027-02-30_x").texts(css("h1"))
    == ["Give both a first day and a last day."]
}

test "a list of countries that's only partly readable clears nothing" {
  tab = open_tab("/?in={each("NO.XX", "XX.NO", "NO.is", "NO.", "NO&in=IS")}")
  expect tab.texts(css("h1")) == ["Choose at least one country."] and tab.count(css(".result")) == 0
  tab.click("Scandinavia")
  expect tab.count(css(".result")) == 12
}

test "a list of outlets that's only partly readable clears nothing" {
  outlets = each("tv.radio", "tv.stream", "tv.", "tv_2027-03-01_2027-03-01.tv", "tv&on=streaming")
  tab = open_tab("/?on={outlets}")
  expect tab.texts(css("h1")) == ["Choose at least one outlet."] and tab.count(css(".result")) == 0
  tab.click("Television")
  expect tab.count(css(".result")) == 12
}

test "words that match nothing lead back to the whole archive" {
  tab = open_tab("/")
  tab.type("Footage of", "camels")
  expect tab.texts(css("h1")) == ["No clips match those words"]
  tab.click("Search the whole archive")
  expect tab.texts(css("h1")) == ["6 of 18 clips have 20 seconds you can air"]
}

test "typing new words while a clip is open shows their results" {
  tab = open_tab("/")
  tab.click("Morning at the old wharf")
  tab.type("Footage of", "fjord")
  expect tab.texts(css("h1")) == ["1 of 2 clips has 20 seconds you can air"]
  expect tab.is_focused("Footage of")
}

test "a date that's half erased clears nothing, and can be typed again key by key" {
  tab = open_tab("/")

  // Measuring moves the test to Chromium, whose date fields have parts.
  _ = tab.bounding_box("Last day")
  tab.focus("Last day")
  tab.press("backspace")
  expect tab.texts(css("h1")) == ["Give both a first day and a last day."]
  for digit in "08082027".chars { tab.press("{digit}") }
  expect tab.value("Last day") == "2027-08-08"
  expect tab.texts(css("h1")) == ["5 of 12 clips have 20 seconds you can air"]
}
