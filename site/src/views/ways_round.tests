import test_tabs { css, open_tab }

with test_tabs

test "only the compromises that work are offered" {
  tab = open_tab("/")
  expect tab.texts(css("#clip-copenhagen .ways a"))
    == ["Drop streaming", "End by 31 Aug 2027", "Wait until 2 Sep 2027"]
  expect tab.texts(css("#clip-stockholm .ways a")) == ["End by 28 Feb 2028", "Settle for 14 s"]
  expect tab.texts(css("#clip-reykjavik .ways a")) == ["Drop Iceland", "Settle for 11 s"]
  expect tab.texts(css("#clip-aarhus .ways a")) == ["Drop streaming"]
  expect tab.count(css("#clip-tromso .ways, .group-ready .ways")) == 0
}

test "a compromise changes the search and opens the clip, and Back undoes it" {
  tab = open_tab("/")
  tab.click("End by 28 Feb 2028")
  expect tab.value("Last day") == "2028-02-28"
  expect tab.texts(css(".extent, .cut h2")) == ["Your cut: 0:00–0:46, 46 seconds", "Cleared to air"]
  tab.back()
  expect tab.value("Last day") == "2028-02-29"
}

test "an outlet's own dates are narrowed too, and never widened" {
  tab = open_tab("/?on=tv.streaming_2027-03-01_2028-02-29&dates=2027-03-01_2027-03-07")
  tab.click(css("#clip-copenhagen a", text: "End by 31 Aug 2027"))
  expect tab.value("Last day of streaming") == "2027-08-31"
  expect tab.value("Last day") == "2027-03-07"
}

test "each kind of compromise changes what its label says, and nothing else" {
  start = "/?q=harbor&s=20&in=NO.SE.IS&on=tv.streaming&dates=2027-03-01_2028-02-29"
  (clip_id, offer, before, after) = each(
    ("reykjavik", "Drop Iceland", "NO.SE.IS", "NO.SE"),
    ("reykjavik", "Settle for 11 s", "&s=20", "&s=11"),
    ("copenhagen", "Drop streaming", "tv.streaming", "tv"),
    ("copenhagen", "End by 31 Aug 2027", "2028-02-29", "2027-08-31"),
    ("copenhagen", "Wait until 2 Sep 2027", "2027-03-01", "2027-09-02"),
  )
  tab = open_tab(start)
  tab.click(css("#clip-{clip_id} a", text: offer))
  expect tab.address() == "{start.replace(before, after)}&page={clip_id}"
  expect tab.texts(css(".cut h2")) == ["Cleared to air"]
}

test "a label names every country and outlet that it drops" {
  tab = open_tab("/?in=NO.IS.DE")
  expect tab.texts(css("#clip-reykjavik .ways a"))
    == ["Drop Iceland and Germany", "Settle for 11 s"]
  tab.visit("/?on=tv.streaming.cinema")
  expect tab.texts(css("#clip-copenhagen .ways a")) == ["Drop streaming and cinema"]
}

test "waiting isn't offered if a broadcast would be over by then" {
  tab = open_tab("/?on=tv_2027-03-05_2027-03-05.streaming")
  expect tab.texts(css("#clip-copenhagen .ways a")) == ["Drop streaming", "End by 31 Aug 2027"]
}

test "half of the wanted length is offered, and less isn't" {
  tab = open_tab("/?s=22")
  expect tab.texts(css("#clip-reykjavik .ways a")) == ["Drop Iceland", "Settle for 11 s"]
  tab.type("Seconds in one piece", "23")
  expect tab.texts(css("#clip-reykjavik .ways a")) == ["Drop Iceland"]
}
