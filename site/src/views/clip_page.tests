import test_tabs { css, open_tab }

with test_tabs

test "a clip opens on the stretch that its card offered, and going back keeps the search" {
  tab = open_tab("/?s=25")
  tab.click("Morning at the old wharf")
  expect tab.is_focused(css("h1"))
  expect tab.texts(css(".extent")) == ["Your cut: 0:14–0:46, 32 seconds"]
  expect tab.texts(css(".cut h2")) == ["Cleared to air"]
  tab.click("All results")
  expect tab.texts(css("h1")) == ["2 of 12 clips have 25 seconds you can air"]
  tab.click("First ship through the ice")
  expect tab.texts(css(".extent")) == ["Your cut: 0:00–0:50, 50 seconds"]
  expect tab.texts(css(".cut h2")) == ["Cleared to air, muted"] and tab.is_checked("Mute the sound")
}

test "one second too many names its blocker, and muting only helps if that's a sound" {
  tab = open_tab("/?page=bergen")
  tab.type("In", "13")
  expect tab.texts(css(".cut h2, .cut b")) == ["Not cleared", "Herring Waltz"]
  tab.click("Mute the sound")
  expect tab.texts(css(".cut h2, .cut b")) == ["Cleared to air, muted"]
  tab.type("Out", "47")
  expect tab.texts(css(".cut h2, .cut b")) == ["Not cleared", "Singing fishmonger"]
  tab.click("Longest cleared stretch")
  expect tab.texts(css(".extent")) == ["Your cut: 0:00–0:46, 46 seconds"]
}

test "a cut that's short, empty or unlogged says so" {
  tab = open_tab("/?page=torshavn")
  tab.type("In", "1")
  expect tab.texts(css(".cut h2")) == ["Cleared, but 1 s short"]
  tab.type("In", "20")
  expect tab.texts(css(".cut h2")) == ["Nothing selected"]
  tab.type("Out", "21")
  expect tab.texts(css(".cut h2")) == ["Not cleared"]
    and tab.has_text(css(".cut"), "no footage logged")
}

test "an empty trim selects nothing, until the longest cleared stretch is taken" {
  tab = open_tab("/?page=20_20_kept_bergen")
  expect tab.texts(css(".cut h2")) == ["Nothing selected"] and tab.count(css(".selection")) == 0
  expect tab.is_disabled("Add to cut list")
  tab.click("Longest cleared stretch")
  expect tab.texts(css(".extent, .cut h2")) == ["Your cut: 0:14–0:46, 32 seconds", "Cleared to air"]
  expect tab.count(css(".selection")) == 1
}

test "a clip with no cleared second has no longest stretch to take" {
  expect open_tab("/?page=copenhagen").is_disabled("Longest cleared stretch")
}

test "a trim outlasts a half-typed search, and is judged again by the new one" {
  tab = open_tab("/?page=bergen")
  tab.type("In", "5")
  tab.type("Seconds in one piece", "")
  tab.type("Seconds in one piece", "40")
  expect tab.is_focused("Seconds in one piece")
  tab.click("Streaming")
  expect tab.texts(css(".extent, .cut h2")) == ["Your cut: 0:05–0:46, 41 seconds", "Cleared to air"]
}

test "a muted miss opens muted, and isn't cleared" {
  tab = open_tab("/?page=aarhus")
  expect tab.texts(css(".extent, .cut h2, .cut b"))
    == ["Your cut: 0:00–0:20, 20 seconds", "Not cleared", "Sun Fish mural"]
  expect tab.is_checked("Mute the sound") and tab.is_disabled("Add to cut list")
}

test "a cut with several blockers names them all" {
  tab = open_tab("/?page=aarhus")
  tab.click("Mute the sound")
  expect tab.texts(css(".cut b")) == ["Sun Fish mural and Concrete Summer"]
}

type Detour = reload | shared_link | results | cut_list | new_words | new_length | kept | other_cut

// All of this clip is cleared, so any cut of it can be kept.
test "every way back to a cut shows that cut" {
  set_time_limit(120s)
  (from, to) = each((0, 0), (7, 31), (0, 80))
  is_muted = each(false, true)
  detour = Detour.all[each(0..Detour.all.size)]
  var tab = open_tab("/?q=geiranger&s=20&in=NO&on=tv&dates=2027-03-01_2027-03-01&page=geiranger")
  tab.type("In", "{from}")
  tab.type("Out", "{to}")
  if is_muted { tab.click("Mute the sound") }
  match detour {
    :reload => tab.reload()
    :shared_link => tab = open_tab(tab.address(), browser: "colleague")
    :results | :cut_list => {
      tab.click(if detour == :results { "All results" } else { "Cut list (0)" })
      tab.back()
    }
    :new_words => {
      tab.type("Footage of", "whale")
      tab.type("Footage of", "whales")
      tab.back()
    }
    :new_length => {
      tab.type("Seconds in one piece", "")
      tab.reload()
      tab.type("Seconds in one piece", "5")
    }
    :kept | :other_cut => if from < to {
      tab.click("Add to cut list")
      if detour == :other_cut { tab.click("Mute the sound") }
      tab.click("Cut list (1)")
      tab.click(css("a.source"))
    }
  }

  expect (tab.value("In"), tab.value("Out")) == ("{from}", "{to}")
  expect tab.is_checked("Mute the sound") == is_muted
}
