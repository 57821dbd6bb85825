// How cuts are saved: across versions and tabs, after an Undo, and when the list is damaged.
import test_tabs { TabStorageArea, css, open_tab }
import ./helpers/saved_cuts { bergen_cut, cut_with_sound, narvik_cut, saved_list }
import ./helpers/tables { download_sheet }

with test_tabs

// A test can't kill the browser, so this looks in the one area that outlasts a kill.
test "cuts are saved where a crash can't take them, along with those kept before" {
  tab = open_tab("/?page=bergen")
  skagen_cut = cut_with_sound("skagen", 0, 9)
  tab.store(:local, "cuts", saved_list([skagen_cut]))
  tab.reload()
  tab.click("Add to cut list")
  expect tab.stored(:unsent, "cuts") == saved_list([skagen_cut, bergen_cut])

  // A cut that's removed doesn't come back from the earlier list.
  tab.click("Cut list (2)")
  tab.click("Remove Last light on the breakwater, 0:00–0:09")
  tab.click("Remove Morning at the old wharf, 0:14–0:46")
  tab.reload()
  expect tab.texts(css("h1")) == ["Your cut list is empty"]
}

test "Undo puts a cut back in its place" {
  tab = open_tab("/?page=bergen")
  tab.click("Add to cut list")
  tab.visit("/?page=alesund")
  tab.click("Add to cut list")
  tab.click("Cut list (2)")
  tab.click("Remove Morning at the old wharf, 0:14–0:46")
  tab.click("Undo")
  expect tab.texts(css("a.source")) == ["Morning at the old wharf", "The herring fleet sails"]
}

test "undoing any two removals, newest first, gives back the same sheet" {
  tab = open_tab("/?page=skagen&s=5")
  for to in [9, 5, 7] {
    tab.type("Out", "{to}")
    tab.click("Add to cut list")
  }

  tab.click("Cut list (3)")
  before = download_sheet(tab)
  for row in [each(1, 2, 3), each(1, 2)] { tab.click(css("tbody tr:nth-child({row}) button")) }

  // F8 goes to the newest Undo.
  for _ in 0..2 {
    tab.press("F8")
    tab.press("enter")
  }

  expect download_sheet(tab) == before
}

test "two tabs share the list, and Undo keeps what the other one added" {
  first = open_tab("/?page=bergen")
  second = open_tab("/?page=bergen")
  first.click("Add to cut list")
  first.click("Cut list (1)")
  first.click("Remove Morning at the old wharf, 0:14–0:46")
  expect first.texts(css("h1")) == ["Your cut list is empty"]
  second.type("Out", "24")
  second.click("Add to cut list")
  first.click("Undo")
  expect first.texts(css("h1")) == ["2 of 2 cuts cleared, running 42 seconds"]
}

const unreadable = "Your saved cut list couldn’t be read"

test "a list that can't be read says so, until a cut is kept" {
  tab = open_tab("/?page=cuts")
  expect tab.texts(css("h1")) == ["Your cut list is empty"]
  tab.store(:unsent, "cuts", "not a list")
  expect tab.texts(css("h1")) == [unreadable]
  tab.reload()
  expect tab.texts(css("h1, .empty")) == [unreadable, "Keeping a cut will start a new list."]
  tab.visit("/?page=bergen")
  tab.click("Add to cut list")
  tab.click("Cut list (1)")
  expect tab.texts(css("h1")) == ["1 of 1 cut cleared, running 32 seconds"]
}

// An earlier version of the page saved in `:local`, and what it left there may be out of date.
test "however the list in use is damaged, no other stands in for it, and a new one starts afresh" {
  set_time_limit(120s)
  whole = saved_list([narvik_cut, bergen_cut])
  damaged = each(
    Text(whole.first_bytes(40)),
    whole.replace("cuts", "cutz"),
    whole.replace("muted", "loud"),
    whole.replace("25", "5"),
    Text(`{"cuts":null}`),
    Text(""),
  )
  area = each(TabStorageArea.local, TabStorageArea.unsent)
  tab = open_tab("/?page=cuts")
  tab.store(:local, "cuts", whole)
  tab.store(area, "cuts", damaged)
  tab.reload()
  expect tab.texts(css("h1")) == [unreadable] and tab.count(css("tbody tr")) == 0
  tab.visit("/?page=bergen")
  expect tab.stored(area, "cuts") == damaged
  tab.click("Add to cut list")
  expect tab.stored(:unsent, "cuts") == saved_list([bergen_cut])
  tab.click("Cut list (1)")
  expect tab.texts(css("h1")) == ["1 of 1 cut cleared, running 32 seconds"]
}

// A tab that was frozen hasn't heard of the damage, and still offers its buttons.
test "only keeping a cut replaces a list that's damaged while the page is open" {
  set_time_limit(120s)
  remove = "Remove narvik, 0:05–0:25"
  (area, button, is_heard) = each(
    (TabStorageArea.unsent, "Undo", true),
    (TabStorageArea.unsent, "Undo", false),
    (TabStorageArea.unsent, remove, false),
    (TabStorageArea.local, remove, false),
    (TabStorageArea.unsent, "Add to cut list", false),
    (TabStorageArea.local, "Add to cut list", false),
  )
  is_keeping = button == "Add to cut list"
  tab = open_tab(if is_keeping { "/?page=bergen" } else { "/?page=cuts" })
  tab.store(:local, "cuts", saved_list([narvik_cut]))
  if button == "Undo" { tab.click(remove) }
  tab.store(area, "cuts", "not a list", is_heard: is_heard)
  tab.click(button)
  if is_keeping {
    expect tab.stored(:unsent, "cuts") == saved_list([bergen_cut])
  } else {
    expect tab.stored(area, "cuts") == "not a list"
    expect tab.texts(css("h1")) == [unreadable]
  }
}
