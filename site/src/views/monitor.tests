import test_tabs { css, open_tab, wait }

with test_tabs

test "the preview shows what's seen and heard in a second, and whether it's cleared" {
  tab = open_tab("/?page=bergen")
  tab.type("Playhead", "13")
  expect tab.texts(css(".tally, .heard"))
    == ["0:13 is not cleared", "Herring Waltz · Gulls and engines"]
  tab.click("Mute the sound")
  expect tab.texts(css(".tally, .heard")) == ["0:13 is cleared", "Muted"]
  expect tab.count(css(".performer")) == 0
  tab.type("Playhead", "46")
  expect tab.texts(css(".tally")) == ["0:46 is not cleared"] and tab.count(css(".performer")) == 1
}

test "playing pauses, stops in the cut's last second, and starts over" {
  tab = open_tab("/?page=bergen")
  tab.set_frame_rate(10)
  tab.click("Play the cut")
  wait(3.5s)
  tab.click("Pause")
  wait(5s)
  expect tab.texts(css(".tally")) == ["0:17 is cleared"]
  tab.click("Play the cut")
  wait(40s)
  expect tab.texts(css(".tally")) == ["0:45 is cleared"]
  tab.click("Play the cut")
  expect tab.texts(css(".tally")) == ["0:14 is cleared"]
}

test "trimming while it plays moves the place where it stops" {
  tab = open_tab("/?page=bergen")
  tab.set_frame_rate(10)
  tab.click("Play the cut")
  tab.type("Out", "18")
  wait(10s)
  expect tab.texts(css(".tally")) == ["0:17 is cleared"] and tab.is_visible("Play the cut")
}
