import csv
import json
import test_tabs { TabStorageArea, css, open_tab }

with test_tabs

test "only a cleared cut can be added, and only once" {
  tab = open_tab("/?page=bergen")
  tab.click("Add to cut list")
  expect tab.is_disabled("In your cut list")
  tab.type("Out", "47")
  expect tab.is_disabled("Add to cut list") and tab.is_visible("Cut list (1)")
}

test "kept cuts outlast a reload, and are checked again when the search changes" {
  tab = open_tab("/?page=gothenburg")
  tab.click("Add to cut list")
  tab.visit("/?page=alesund")
  tab.click("Add to cut list")
  tab.click("Cut list (2)")
  tab.reload()
  expect tab.texts(css("h1")) == ["2 of 2 cuts cleared, running 72 seconds"]
  tab.click("Cinema")
  expect tab.texts(css("h1")) == ["1 of 2 cuts cleared, running 44 seconds"]
  expect tab.texts(css("tbody td, tbody th")).chunks(6).map(row => row[..5].join("|")) == [
    "Night shift at the container port|0:12–0:40|28|On|Blocked by Cranes at work and Steel Lullaby",
    "The herring fleet sails|0:00–0:44|44|Muted|Cleared",
  ]
}

// A test can't kill the browser, so this looks in the one area that outlasts a kill.
test "cuts are saved where a crash can't take them, along with those kept before" {
  tab = open_tab("/?page=bergen")
  earlier = `{"clip_id":"skagen","span":{"from":0,"to":9},"sound":"kept"}`
  added = `{"clip_id":"bergen","span":{"from":14,"to":46},"sound":"kept"}`
  tab.store(:local, "cuts", `{"cuts":[` + earlier + "]}")
  tab.reload()
  tab.click("Add to cut list")
  expect tab.stored(:unsent, "cuts") == `{"cuts":[` + "{earlier},{added}" + "]}"

  // A cut that's removed doesn't come back from the earlier list.
  tab.click("Cut list (2)")
  tab.click("Remove Last light on the breakwater, 0:00–0:09")
  tab.click("Remove Morning at the old wharf, 0:14–0:46")
  tab.reload()
  expect tab.texts(css("h1")) == ["Your cut list is empty"]
}

test "a short cut is still cleared, and a muted one isn't blamed on its sound" {
  tab = open_tab("/?page=gothenburg")
  tab.click("Mute the sound")
  tab.type("Out", "17")
  tab.click("Add to cut list")
  tab.click("Cut list (1)")
  expect tab.texts(css(".status")) == ["Cleared"]
  tab.click("Cinema")
  expect tab.texts(css(".status")) == ["Blocked by Cranes at work"]
}

test "a blocked cut opens as itself, and not as a cleared part of the same clip" {
  tab = open_tab("/?page=bergen&on=tv")
  tab.type("Out", "22")
  tab.click("Add to cut list")
  tab.click("Cut list (1)")
  tab.click("Streaming")
  expect tab.texts(css(".status")) == ["Blocked by Herring Waltz"]
  tab.click(css("a.source"))
  expect tab.texts(css(".extent, .cut h2")) == ["Your cut: 0:00–0:22, 22 seconds", "Not cleared"]
  expect tab.texts(css("[role=tab][aria-selected=true]")) == ["Herring Waltz"]
}

test "Undo puts a cut back in its place" {
  tab = open_tab("/?page=bergen")
  tab.click("Add to cut list")
  tab.visit("/?page=alesund")
  tab.click("Add to cut list")
  tab.click("Cut list (2)")
  tab.click("Remove Morning at the old wharf, 0:14–0:46")
  tab.click("Undo")
  expect tab.texts(css("a.source")) == ["Morning at the old wharf", "The herring fleet sails"]
}

test "undoing any two removals, newest first, gives back the same sheet" {
  tab = open_tab("/?page=skagen&s=5")
  for to in [9, 5, 7] {
    tab.type("Out", "{to}")
    tab.click("Add to cut list")
  }

  tab.click("Cut list (3)")
  tab.click("Download clearance sheet")
  for row in [each(1, 2, 3), each(1, 2)] { tab.click(css("tbody tr:nth-child({row}) button")) }

  // F8 goes to the newest Undo.
  for _ in 0..2 {
    tab.press("F8")
    tab.press("enter")
  }

  tab.click("Download clearance sheet")
  expect tab.downloads()[1].text() == tab.downloads()[0].text()
}

test "two tabs share the list, and Undo keeps what the other one added" {
  first = open_tab("/?page=bergen")
  second = open_tab("/?page=bergen")
  first.click("Add to cut list")
  first.click("Cut list (1)")
  first.click("Remove Morning at the old wharf, 0:14–0:46")
  expect first.texts(css("h1")) == ["Your cut list is empty"]
  second.type("Out", "24")
  second.click("Add to cut list")
  first.click("Undo")
  expect first.texts(css("h1")) == ["2 of 2 cuts cleared, running 42 seconds"]
}

test "a saved cut that runs past its clip isn't cleared" {
  tab = open_tab("/?page=cuts")
  tab.store(
    :local,
    "cuts",
    `{"cuts":[{"clip_id":"skagen","span":{"from":0,"to":9000000000000},"sound":"kept"}]}`,
  )
  expect tab.texts(css(".status")) == ["Blocked by unlogged seconds"]
}

test "a saved cut that runs far past its clip can still be removed" {
  tab = open_tab("/?page=cuts")
  tab.store(
    :local,
    "cuts",
    `{"cuts":[{"clip_id":"bergen","span":{"from":20,"to":9000000000000},"sound":"kept"}]}`,
  )
  expect tab.texts(css(".status")) == ["Blocked by Singing fishmonger"]
  tab.click(css("tbody button"))
  expect tab.texts(css("h1")) == ["Your cut list is empty"]
}

test "the sheet lists what's aired, the agreements that it rests on, and what's missing" {
  tab = open_tab("/?page=gothenburg&in=NO&on=tv")
  tab.click("Add to cut list")
  tab.click("Mute the sound")
  tab.click("Add to cut list")
  tab.click("Cut list (2)")
  tab.click("Cinema")
  tab.click("Download clearance sheet")
  rows = csv.rows(tab.downloads()[0].text(), ',')
  expect rows[1][5] == "television and cinema in Norway from 1 Mar 2027 to 29 Feb 2028"
  expect rows[1..].map(row => (row[1..5] + row[6..]).join("|")) == [
    "00:00:12|00:00:40|kept|NOT CLEARED|Cranes at work|GB-201|",
    "00:00:12|00:00:40|kept|NOT CLEARED|Steel Lullaby|MUS-24|"
      + "Not cleared for cinema in Norway from 1 Mar 2027 to 29 Feb 2028.",
    "00:00:12|00:00:40|muted|Cleared|Cranes at work|GB-201|",
  ]
}

const narvik_cut = `{"clip_id":"narvik","span":{"from":5,"to":25},"sound":"muted"}`
const bergen_cut = `{"clip_id":"bergen","span":{"from":14,"to":46},"sound":"kept"}`

fn saved_list(cuts: [Text]) -> Text { `{"cuts":[` + cuts.join(",") + "]}" }

test "a cut whose clip has left the archive is listed, counted and on the sheet, as not cleared" {
  tab = open_tab("/")
  tab.store(:unsent, "cuts", saved_list([narvik_cut, bergen_cut]))
  tab.click("Cut list (2)")
  expect tab.texts(css("h1")) == ["1 of 2 cuts cleared, running 32 seconds"]
  cells = tab.texts(css("tbody td, tbody th"))
  expect cells.chunks(6).map(row => row[..5].join("|")) == [
    "narvik|0:05–0:25|20|Muted|No longer in the archive",
    "Morning at the old wharf|0:14–0:46|32|On|Cleared",
  ]
  expect tab.texts(css("tbody a")) == ["Morning at the old wharf"]

  tab.click("Download clearance sheet")
  rows = csv.rows(tab.downloads()[0].text(), ',')
  expect rows[1..].map(row => (row[..5] + row[6..]).join("|")) == [
    "narvik|00:00:05|00:00:25|muted|NOT CLEARED|||This clip is no longer in the archive.",
    "Morning at the old wharf|00:00:14|00:00:46|kept|Cleared|Wharf from the water|OWN-1|",
    "Morning at the old wharf|00:00:14|00:00:46|kept|Cleared|Gulls and engines|OWN-1|",
  ]
  expect rows[1][5] == rows[2][5]

  tab.click("Remove narvik, 0:05–0:25")
  expect tab.texts(css("h1")) == ["1 of 1 cut cleared, running 32 seconds"]
  tab.click("Undo")
  expect tab.texts(css("tbody td, tbody th")) == cells
}

// What may have become of a saved cut that starts at `from` and lasts up to 30 seconds.
table Fate     | clip_id: Str      | from: Int | title: Str                     | clearance: Str {
  cleared      | "bergen"          | 14        | "Morning at the old wharf"     | "Cleared"
  blocked      | "reykjavik"       | 11        | "Trawlers run from the storm"  | "Blocked by Long lens on the swell"
  past_the_end | "skagen"          | 20        | "Last light on the breakwater" | "Blocked by unlogged seconds"
  withdrawn    | "narvik"          | 14        | "narvik"                       | "No longer in the archive"
  renamed      | "Bergen, \"old\"" | 14        | "Bergen, \"old\""              | "No longer in the archive"
}

// Thirty cuts take two pages of the table.
test "whatever has become of the saved cuts, the list and the sheet have each one, in order" {
  set_time_limit(120s)
  pair = [Fate.all[each(0..Fate.all.size)], Fate.all[each(0..Fate.all.size)]]
  kept = List.filled_by(30, i => (pair[i % 2], i + 1))
  tab = open_tab("/?page=cuts")
  tab.store(
    :unsent,
    "cuts",
    saved_list(
      kept.map(
        ((fate, seconds)) => json.fill(
          `{"clip_id":?,"span":{"from":?,"to":?},"sound":"kept"}`,
          Text(fate.clip_id),
          fate.from,
          fate.from + seconds,
        )
      )
    ),
  )

  cleared = kept.filter(((fate, _)) => fate == :cleared).map(((_, seconds)) => Int(seconds))
  expect tab.is_visible("Cut list (30)")
  expect tab.texts(css("h1"))
    == ["{cleared.size} of 30 cuts cleared, running {cleared.sum()} seconds"]

  first_page = tab.texts(css("tbody td, tbody th"))
  tab.click("Next page")
  cells = first_page + tab.texts(css("tbody td, tbody th"))
  expect cells.chunks(6).map(row => "{row[0]}|{row[2]}|{row[4]}")
    == kept.map(((fate, seconds)) => "{fate.title}|{seconds}|{fate.clearance}")

  // A cut has a row for each piece of its material.
  tab.click("Download clearance sheet")
  var on_sheet = List<Text>()
  for row in csv.rows(tab.downloads()[0].text(), ',')[1..] {
    cut = "{row[0]}|{row[2]}|{row[4]}"
    if on_sheet.last() != cut { on_sheet.push(cut) }
  }

  expect on_sheet == kept.map(((fate, seconds)) => {
    standing = if fate == :cleared { "Cleared" } else { "NOT CLEARED" }
    "{fate.title}|00:00:{fate.from + seconds}|{standing}"
  })
}

const unreadable = "Your saved cut list couldn’t be read"

test "a list that can't be read says so, until a cut is kept" {
  tab = open_tab("/?page=cuts")
  expect tab.texts(css("h1")) == ["Your cut list is empty"]
  tab.store(:unsent, "cuts", "not a list")
  expect tab.texts(css("h1")) == [unreadable]
  tab.reload()
  expect tab.texts(css("h1, .empty")) == [unreadable, "Keeping a cut will start a new list."]
  tab.visit("/?page=bergen")
  tab.click("Add to cut list")
  tab.click("Cut list (1)")
  expect tab.texts(css("h1")) == ["1 of 1 cut cleared, running 32 seconds"]
}

// An earlier version of the page saved in `:local`, and what it left there may be out of date.
test "however the list in use is damaged, no other stands in for it, and a new one starts afresh" {
  set_time_limit(120s)
  whole = saved_list([narvik_cut, bergen_cut])
  damaged = each(
    Text(whole.first_bytes(40)),
    whole.replace("cuts", "cutz"),
    whole.replace("muted", "loud"),
    whole.replace("25", "5"),
    Text(`{"cuts":null}`),
    Text(""),
  )
  area = each(TabStorageArea.local, TabStorageArea.unsent)
  tab = open_tab("/?page=cuts")
  tab.store(:local, "cuts", whole)
  tab.store(area, "cuts", damaged)
  tab.reload()
  expect tab.texts(css("h1")) == [unreadable] and tab.count(css("tbody tr")) == 0
  tab.visit("/?page=bergen")
  expect tab.stored(area, "cuts") == damaged
  tab.click("Add to cut list")
  expect tab.stored(:unsent, "cuts") == saved_list([bergen_cut])
  tab.click("Cut list (1)")
  expect tab.texts(css("h1")) == ["1 of 1 cut cleared, running 32 seconds"]
}

// A tab that was frozen hasn't heard of the damage, and still offers its buttons.
test "only keeping a cut replaces a list that's damaged while the page is open" {
  set_time_limit(120s)
  remove = "Remove narvik, 0:05–0:25"
  (area, button, is_heard) = each(
    (TabStorageArea.unsent, "Undo", true),
    (TabStorageArea.unsent, "Undo", false),
    (TabStorageArea.unsent, remove, false),
    (TabStorageArea.local, remove, false),
    (TabStorageArea.unsent, "Add to cut list", false),
    (TabStorageArea.local, "Add to cut list", false),
  )
  is_keeping = button == "Add to cut list"
  tab = open_tab(if is_keeping { "/?page=bergen" } else { "/?page=cuts" })
  tab.store(:local, "cuts", saved_list([narvik_cut]))
  if button == "Undo" { tab.click(remove) }
  tab.store(area, "cuts", "not a list", is_heard: is_heard)
  tab.click(button)
  if is_keeping {
    expect tab.stored(:unsent, "cuts") == saved_list([bergen_cut])
  } else {
    expect tab.stored(area, "cuts") == "not a list"
    expect tab.texts(css("h1")) == [unreadable]
  }
}
