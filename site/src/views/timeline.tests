import test_tabs { css, open_tab }

with test_tabs

test "each track shows where its material is, and whether it's cleared" {
  tab = open_tab("/?page=alesund")
  expect tab.texts(css(".piece"))
    == ["Cleared 0:00–0:44", "Muted 0:00–0:44", "Muted 0:00–0:18", "Muted 0:26–0:44"]
  tab.click("Mute the sound")
  expect tab.texts(css(".piece"))
    == ["Cleared 0:00–0:44", "Cleared 0:00–0:44", "Not cleared 0:00–0:18", "Not cleared 0:26–0:44"]
}

test "the selection and the playhead are drawn at their seconds" {
  tab = open_tab("/?page=bergen")
  tab.type("Playhead", "50")
  whole = tab.bounding_box(css(".strip"))
  selection = tab.bounding_box(css(".selection"))
  playhead = tab.bounding_box(css(".playhead"))
  expect (64.0 * (selection.x - whole.x) / whole.width).round() == 14.0
  expect (64.0 * selection.width / whole.width).round() == 32.0
  expect (64.0 * (playhead.x - whole.x) / whole.width).round() == 50.0
}

// A test can't read a color, so this looks for the names that timeline.css goes by.
test "each piece of a track is marked with its state" {
  tab = open_tab("/?page=20_40_muted_bergen")
  expect tab.texts(css("[data-state=lacking]")) == ["Not cleared 0:46–0:54"]
  expect tab.texts(css("[data-state=muted]")) == ["Muted 0:00–0:14", "Muted 0:00–1:04"]
}
