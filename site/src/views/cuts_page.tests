import json
import test_tabs { BrowserTab, TabStorageArea, css, open_tab }
import ../helpers/recording
import ../helpers/searching { add_country }
import ../helpers/tables { download_sheet, sheet_rows, table_rows }

with test_tabs

fn rows(tab: BrowserTab) -> List<Text> {
  table_rows(tab, ["Clip", "Cut", "Seconds", "Sound", "Clearance"])
}

test "only a cleared cut can be added, and only once" {
  tab = open_tab("/?page=bergen")
  tab.click("Add to cut list")
  expect tab.is_disabled("In your cut list")
  tab.type("Out", "47")
  expect tab.is_disabled("Add to cut list") and tab.is_visible("Cut list (1)")
}

test "kept cuts outlast a reload, and are checked again when the search changes" {
  tab = open_tab("/?page=gothenburg")
  tab.click("Add to cut list")
  tab.visit("/?page=alesund")
  tab.click("Add to cut list")
  tab.click("Cut list (2)")
  tab.reload()
  expect tab.texts(css("h1")) == ["2 of 2 cuts cleared, running 72 seconds"]
  tab.click("Cinema")
  expect tab.texts(css("h1")) == ["1 of 2 cuts cleared, running 44 seconds"]
  expect rows(tab) == [
    "Night shift at the container port|0:12–0:40|28|On|Blocked by Cranes at work and Steel Lullaby",
    "The herring fleet sails|0:00–0:44|44|Muted|Cleared",
  ]
}

// A test can't kill the browser, so this looks in the one area that outlasts a kill.
test "cuts are saved where a crash can't take them, along with those kept before" {
  tab = open_tab("/?page=bergen")
  earlier = `{"clip_id":"skagen","span":{"from":0,"to":9},"sound":"kept"}`
  added = `{"clip_id":"bergen","span":{"from":14,"to":46},"sound":"kept"}`
  tab.store(:local, "cuts", `{"cuts":[` + earlier + "]}")
  tab.reload()
  tab.click("Add to cut list")
  expect tab.stored(:unsent, "cuts") == `{"cuts":[` + "{earlier},{added}" + "]}"

  // A cut that's removed doesn't come back from the earlier list.
  tab.click("Cut list (2)")
  tab.click("Remove Last light on the breakwater, 0:00–0:09")
  tab.click("Remove Morning at the old wharf, 0:14–0:46")
  tab.reload()
  expect tab.texts(css("h1")) == ["Your cut list is empty"]
}

test "a short cut is still cleared, and a muted one isn't blamed on its sound" {
  tab = open_tab("/?page=gothenburg")
  tab.click("Mute the sound")
  tab.type("Out", "17")
  tab.click("Add to cut list")
  tab.click("Cut list (1)")
  expect tab.texts(css(".status")) == ["Cleared"]
  tab.click("Cinema")
  expect tab.texts(css(".status")) == ["Blocked by Cranes at work"]
}

test "a blocked cut opens as itself, and not as a cleared part of the same clip" {
  tab = open_tab("/?page=bergen&on=tv")
  tab.type("Out", "22")
  tab.click("Add to cut list")
  tab.click("Cut list (1)")
  tab.click("Streaming")
  expect tab.texts(css(".status")) == ["Blocked by Herring Waltz"]
  tab.click(css("a.source"))
  expect tab.texts(css(".extent, .cut h2")) == ["Your cut: 0:00–0:22, 22 seconds", "Not cleared"]
  expect tab.texts(css("[role=tab][aria-selected=true]")) == ["Herring Waltz"]
}

test "Undo puts a cut back in its place" {
  tab = open_tab("/?page=bergen")
  tab.click("Add to cut list")
  tab.visit("/?page=alesund")
  tab.click("Add to cut list")
  tab.click("Cut list (2)")
  tab.click("Remove Morning at the old wharf, 0:14–0:46")
  tab.click("Undo")
  expect tab.texts(css("a.source")) == ["Morning at the old wharf", "The herring fleet sails"]
}

test "undoing any two removals, newest first, gives back the same sheet" {
  tab = open_tab("/?page=skagen&s=5")
  for to in [9, 5, 7] {
    tab.type("Out", "{to}")
    tab.click("Add to cut list")
  }

  tab.click("Cut list (3)")
  before = download_sheet(tab)
  for row in [each(1, 2, 3), each(1, 2)] { tab.click(css("tbody tr:nth-child({row}) button")) }

  // F8 goes to the newest Undo.
  for _ in 0..2 {
    tab.press("F8")
    tab.press("enter")
  }

  expect download_sheet(tab) == before
}

test "two tabs share the list, and Undo keeps what the other one added" {
  first = open_tab("/?page=bergen")
  second = open_tab("/?page=bergen")
  first.click("Add to cut list")
  first.click("Cut list (1)")
  first.click("Remove Morning at the old wharf, 0:14–0:46")
  expect first.texts(css("h1")) == ["Your cut list is empty"]
  second.type("Out", "24")
  second.click("Add to cut list")
  first.click("Undo")
  expect first.texts(css("h1")) == ["2 of 2 cuts cleared, running 42 seconds"]
}

test "a saved cut that runs past its clip isn't cleared" {
  tab = open_tab("/?page=cuts")
  tab.store(
    :local,
    "cuts",
    `{"cuts":[{"clip_id":"skagen","span":{"from":0,"to":9000000000000},"sound":"kept"}]}`,
  )
  expect tab.texts(css(".status")) == ["Blocked by unlogged seconds"]
}

test "a saved cut that runs far past its clip can still be removed" {
  tab = open_tab("/?page=cuts")
  tab.store(
    :local,
    "cuts",
    `{"cuts":[{"clip_id":"bergen","span":{"from":20,"to":9000000000000},"sound":"kept"}]}`,
  )
  expect tab.texts(css(".status")) == ["Blocked by Singing fishmonger"]
  tab.click(css("tbody button"))
  expect tab.texts(css("h1")) == ["Your cut list is empty"]
}

test "the sheet lists what's aired, the agreements that it rests on, and what's missing" {
  tab = open_tab("/?page=gothenburg&in=NO&on=tv")
  tab.click("Add to cut list")
  tab.click("Mute the sound")
  tab.click("Add to cut list")
  tab.click("Cut list (2)")
  tab.click("Cinema")
  file = download_sheet(tab)
  expect sheet_rows(file, ["For"])[0]
    == "television and cinema in Norway from 1 Mar 2027 to 29 Feb 2028"
  expect sheet_rows(file, ["In", "Out", "Sound", "Cut", "Material", "Agreements", "Missing"]) == [
    "00:00:12|00:00:40|kept|NOT CLEARED|Cranes at work|GB-201|",
    "00:00:12|00:00:40|kept|NOT CLEARED|Steel Lullaby|MUS-24|"
      + "Not cleared for cinema in Norway from 1 Mar 2027 to 29 Feb 2028.",
    "00:00:12|00:00:40|muted|Cleared|Cranes at work|GB-201|",
  ]
}

const narvik_cut = `{"clip_id":"narvik","span":{"from":5,"to":25},"sound":"muted"}`
const bergen_cut = `{"clip_id":"bergen","span":{"from":14,"to":46},"sound":"kept"}`

fn saved_list(cuts: [Text]) -> Text { `{"cuts":[` + cuts.join(",") + "]}" }

test "a cut whose clip has left the archive is listed, counted and on the sheet, as not cleared" {
  tab = open_tab("/")
  tab.store(:unsent, "cuts", saved_list([narvik_cut, bergen_cut]))
  tab.click("Cut list (2)")
  expect tab.texts(css("h1")) == ["1 of 2 cuts cleared, running 32 seconds"]
  before = rows(tab)
  expect before == [
    "narvik|0:05–0:25|20|Muted|No longer in the archive",
    "Morning at the old wharf|0:14–0:46|32|On|Cleared",
  ]
  expect tab.texts(css("tbody a")) == ["Morning at the old wharf"]

  file = download_sheet(tab)
  expect sheet_rows(file, [
    "Clip", "In", "Out", "Sound", "Cut", "Material", "Agreements", "Missing",
  ])
    == [
      "narvik|00:00:05|00:00:25|muted|NOT CLEARED|||This clip is no longer in the archive.",
      "Morning at the old wharf|00:00:14|00:00:46|kept|Cleared|Wharf from the water|OWN-1|",
      "Morning at the old wharf|00:00:14|00:00:46|kept|Cleared|Gulls and engines|OWN-1|",
    ]
  purposes = sheet_rows(file, ["For"])
  expect purposes[0] == purposes[1]

  tab.click("Remove narvik, 0:05–0:25")
  expect tab.texts(css("h1")) == ["1 of 1 cut cleared, running 32 seconds"]
  tab.click("Undo")
  expect rows(tab) == before
}

// What may have become of a saved cut that starts at `from` and lasts up to 30 seconds.
table Fate     | clip_id: Str      | from: Int | title: Str                     | clearance: Str {
  cleared      | "bergen"          | 14        | "Morning at the old wharf"     | "Cleared"
  blocked      | "reykjavik"       | 11        | "Trawlers run from the storm"  | "Blocked by Long lens on the swell"
  past_the_end | "skagen"          | 20        | "Last light on the breakwater" | "Blocked by unlogged seconds"
  withdrawn    | "narvik"          | 14        | "narvik"                       | "No longer in the archive"
  renamed      | "Bergen, \"old\"" | 14        | "Bergen, \"old\""              | "No longer in the archive"
}

// Thirty cuts take two pages of the table.
test "whatever has become of the saved cuts, the list and the sheet have each one, in order" {
  set_time_limit(120s)
  pair = [Fate.all[each(0..Fate.all.size)], Fate.all[each(0..Fate.all.size)]]
  kept = List.filled_by(30, i => (pair[i % 2], i + 1))
  tab = open_tab("/?page=cuts")
  tab.store(
    :unsent,
    "cuts",
    saved_list(
      kept.map(
        ((fate, seconds)) => json.fill(
          `{"clip_id":?,"span":{"from":?,"to":?},"sound":"kept"}`,
          Text(fate.clip_id),
          fate.from,
          fate.from + seconds,
        )
      )
    ),
  )

  cleared = kept.filter(((fate, _)) => fate == :cleared).map(((_, seconds)) => Int(seconds))
  expect tab.is_visible("Cut list (30)")
  expect tab.texts(css("h1"))
    == ["{cleared.size} of 30 cuts cleared, running {cleared.sum()} seconds"]

  columns: List<Text> = ["Clip", "Seconds", "Clearance"]
  first_page = table_rows(tab, columns)
  tab.click("Next page")
  expect first_page + table_rows(tab, columns)
    == kept.map(((fate, seconds)) => "{fate.title}|{seconds}|{fate.clearance}")

  // A cut has a row for each piece of its material.
  var on_sheet = List<Text>()
  for cut in sheet_rows(download_sheet(tab), ["Clip", "Out", "Cut"]) {
    if on_sheet.last() != cut { on_sheet.push(cut) }
  }

  expect on_sheet == kept.map(((fate, seconds)) => {
    standing = if fate == :cleared { "Cleared" } else { "NOT CLEARED" }
    "{fate.title}|00:00:{fate.from + seconds}|{standing}"
  })
}

const unreadable = "Your saved cut list couldn’t be read"

test "a list that can't be read says so, until a cut is kept" {
  tab = open_tab("/?page=cuts")
  expect tab.texts(css("h1")) == ["Your cut list is empty"]
  tab.store(:unsent, "cuts", "not a list")
  expect tab.texts(css("h1")) == [unreadable]
  tab.reload()
  expect tab.texts(css("h1, .empty")) == [unreadable, "Keeping a cut will start a new list."]
  tab.visit("/?page=bergen")
  tab.click("Add to cut list")
  tab.click("Cut list (1)")
  expect tab.texts(css("h1")) == ["1 of 1 cut cleared, running 32 seconds"]
}

// An earlier version of the page saved in `:local`, and what it left there may be out of date.
test "however the list in use is damaged, no other stands in for it, and a new one starts afresh" {
  set_time_limit(120s)
  whole = saved_list([narvik_cut, bergen_cut])
  damaged = each(
    Text(whole.first_bytes(40)),
    whole.replace("cuts", "cutz"),
    whole.replace("muted", "loud"),
    whole.replace("25", "5"),
    Text(`{"cuts":null}`),
    Text(""),
  )
  area = each(TabStorageArea.local, TabStorageArea.unsent)
  tab = open_tab("/?page=cuts")
  tab.store(:local, "cuts", whole)
  tab.store(area, "cuts", damaged)
  tab.reload()
  expect tab.texts(css("h1")) == [unreadable] and tab.count(css("tbody tr")) == 0
  tab.visit("/?page=bergen")
  expect tab.stored(area, "cuts") == damaged
  tab.click("Add to cut list")
  expect tab.stored(:unsent, "cuts") == saved_list([bergen_cut])
  tab.click("Cut list (1)")
  expect tab.texts(css("h1")) == ["1 of 1 cut cleared, running 32 seconds"]
}

// A tab that was frozen hasn't heard of the damage, and still offers its buttons.
test "only keeping a cut replaces a list that's damaged while the page is open" {
  set_time_limit(120s)
  remove = "Remove narvik, 0:05–0:25"
  (area, button, is_heard) = each(
    (TabStorageArea.unsent, "Undo", true),
    (TabStorageArea.unsent, "Undo", false),
    (TabStorageArea.unsent, remove, false),
    (TabStorageArea.local, remove, false),
    (TabStorageArea.unsent, "Add to cut list", false),
    (TabStorageArea.local, "Add to cut list", false),
  )
  is_keeping = button == "Add to cut list"
  tab = open_tab(if is_keeping { "/?page=bergen" } else { "/?page=cuts" })
  tab.store(:local, "cuts", saved_list([narvik_cut]))
  if button == "Undo" { tab.click(remove) }
  tab.store(area, "cuts", "not a list", is_heard: is_heard)
  tab.click(button)
  if is_keeping {
    expect tab.stored(:unsent, "cuts") == saved_list([bergen_cut])
  } else {
    expect tab.stored(area, "cuts") == "not a list"
    expect tab.texts(css("h1")) == [unreadable]
  }
}

const spare_switch = "Spare seconds for dissolves"

// Keeps cuts that are named as in a link, and then turns the switch on.
fn keep_with_spare(pages: [Str], words: Str = "harbor") -> BrowserTab {
  tab = open_tab("/")
  for page in pages {
    tab.visit("/?page={page}")
    tab.click("Add to cut list")
  }

  tab.type("Footage of", words)
  tab.click("Cut list ({pages.size})")
  expect not tab.is_checked(spare_switch) and tab.count(css(".spare")) == 0
  tab.click(spare_switch)
  tab
}

fn listed(tab: BrowserTab) -> List<Text> {
  table_rows(tab, ["Cut", "Seconds", "Sound", "Clearance"])
}

fn downloaded(tab: BrowserTab) -> List<Text> {
  sheet_rows(download_sheet(tab), ["In", "Out", "Sound", "Cut", "Material", "Agreements"])
}

test "a cut gets two spare seconds at each end, which its seconds don't count" {
  tab = keep_with_spare(["20_40_kept_bergen"])
  expect listed(tab) == ["0:20–0:40 With spare: 0:18–0:42|20|On|Cleared"]
  expect tab.texts(css("h1")) == ["1 of 1 cut cleared, running 20 seconds"]
  expect downloaded(tab) == [
    "00:00:18|00:00:42|kept|Cleared|Wharf from the water|OWN-1",
    "00:00:18|00:00:42|kept|Cleared|Gulls and engines|OWN-1",
  ]
}

test "the switch is remembered, and changes neither the address nor the kept cut" {
  tab = keep_with_spare(["20_40_kept_bergen"])
  tab.reload()
  expect tab.is_checked(spare_switch)
  address = tab.address()
  tab.click(css("a.source"))
  expect tab.texts(css(".extent")) == ["Your cut: 0:20–0:40, 20 seconds"]
  expect tab.is_visible("In your cut list")

  tab.click("Cut list (1)")
  tab.click(spare_switch)
  expect tab.address() == address
  expect listed(tab) == ["0:20–0:40|20|On|Cleared"]
  expect downloaded(tab) == [
    "00:00:20|00:00:40|kept|Cleared|Wharf from the water|OWN-1",
    "00:00:20|00:00:40|kept|Cleared|Gulls and engines|OWN-1",
  ]
  tab.reload()
  expect not tab.is_checked(spare_switch)
}

test "spare seconds stop at the ends of a clip" {
  tab = keep_with_spare(["0_10_kept_skagen", "1_13_kept_skagen", "0_14_kept_skagen"])
  expect tab.texts(css(".spare"))
    == ["With spare: 0:00–0:12", "With spare: 0:00–0:14", "No spare seconds"]
  expect tab.texts(css("h1")) == ["3 of 3 cuts cleared, running 36 seconds"]
}

test "spare seconds reach back across a minute" {
  tab = keep_with_spare(["59_79_kept_geiranger"], words: "ferry")
  expect tab.texts(css(".spare")) == ["With spare: 0:57–1:20"]
  expect downloaded(tab) == [
    "00:00:57|00:01:20|kept|Cleared|Down the fjord|OWN-1",
    "00:00:57|00:01:20|kept|Cleared|Waterfalls|OWN-1",
  ]
}

test "a muted cut's spare seconds are muted" {
  tab = keep_with_spare(["20_40_muted_helsinki"])
  expect tab.texts(css(".spare")) == ["With spare: 0:18–0:42"]
  expect downloaded(tab) == ["00:00:18|00:00:42|muted|Cleared|Frozen south harbor|OWN-1"]
}

test "neighbors stay two cuts, and Undo brings back the spare seconds" {
  tab = keep_with_spare(["18_30_kept_bergen", "30_42_kept_bergen"])
  both = listed(tab)
  expect both == [
    "0:18–0:30 With spare: 0:16–0:32|12|On|Cleared",
    "0:30–0:42 With spare: 0:28–0:44|12|On|Cleared",
  ]
  expect tab.texts(css("h1")) == ["2 of 2 cuts cleared, running 24 seconds"]
  tab.click("Remove Morning at the old wharf, 0:18–0:30")
  expect listed(tab) == both[1..]
  tab.click("Undo")
  expect listed(tab) == both
}

test "a cut has no spare seconds while it's blocked" {
  tab = keep_with_spare(["16_36_kept_gothenburg"])
  expect tab.texts(css(".spare")) == ["With spare: 0:14–0:38"]
  add_country(tab, "Germany", typed: "ger")
  expect listed(tab)
    == ["0:16–0:36 No spare seconds|20|On|Blocked by Cranes at work and Steel Lullaby"]
  expect downloaded(tab) == [
    "00:00:16|00:00:36|kept|NOT CLEARED|Cranes at work|GB-201 GB-202 GB-203 GB-204",
    "00:00:16|00:00:36|kept|NOT CLEARED|Steel Lullaby|MUS-24 MUS-25 MUS-28",
  ]
  tab.press_in("Add a country", "backspace")
  expect tab.texts(css(".spare")) == ["With spare: 0:14–0:38"]
}

test "a cut whose clip has left the archive has no spare seconds" {
  tab = open_tab("/?page=cuts")
  tab.store(:unsent, "cuts", saved_list([narvik_cut]))
  tab.click(spare_switch)
  expect listed(tab) == ["0:05–0:25 No spare seconds|20|Muted|No longer in the archive"]
  expect downloaded(tab) == ["00:00:05|00:00:25|muted|NOT CLEARED||"]
}

// Herring Waltz ends at 0:14, and the fishmonger starts to sing at 0:46.
test "spare seconds stop short of uncleared material, until an agreement for it is signed" {
  tab = keep_with_spare(["14_46_kept_bergen", "15_45_kept_bergen"])
  expect tab.texts(css(".spare")) == ["No spare seconds", "With spare: 0:14–0:46"]
  tab.visit("/?page=bergen")
  recording.open_form(tab, "Singing fishmonger")
  recording.save(tab, "BG-900", [("To", "0:47")])
  tab.click("Cut list (2)")
  expect tab.texts(css(".spare")) == ["With spare: 0:14–0:47", "With spare: 0:14–0:47"]
  expect downloaded(tab)[..3] == [
    "00:00:14|00:00:47|kept|Cleared|Wharf from the water|OWN-1",
    "00:00:14|00:00:47|kept|Cleared|Singing fishmonger|BG-900 (recorded here)",
    "00:00:14|00:00:47|kept|Cleared|Gulls and engines|OWN-1",
  ]
}

test "two tabs share the switch, and one that can't be read is off and harms no cut" {
  first = keep_with_spare(["20_40_kept_bergen"])
  saved = first.stored(:unsent, "cuts")
  second = open_tab("/?page=cuts")
  expect second.texts(css(".spare")) == ["With spare: 0:18–0:42"]
  second.click(spare_switch)
  expect not first.is_checked(spare_switch) and listed(first) == ["0:20–0:40|20|On|Cleared"]

  first.store(:unsent, "spare", "maybe")
  first.reload()
  expect not first.is_checked(spare_switch) and listed(first) == ["0:20–0:40|20|On|Cleared"]
  first.click(spare_switch)
  expect second.texts(css(".spare")) == ["With spare: 0:18–0:42"]
  expect first.stored(:unsent, "cuts") == saved
}

// Thirty cuts take two pages. They begin before Bergen's cleared stretch, and end after it.
test "the list and the sheet give the same times, and the switch changes no cut's clearance" {
  set_time_limit(120s)
  cuts = List.filled_by(
    30,
    i => json.fill(`{"clip_id":"bergen","span":{"from":?,"to":?},"sound":"kept"}`, 12 + i, 19 + i),
  )
  tab = open_tab("/?page=cuts")
  tab.store(:unsent, "cuts", saved_list(cuts))
  before = (tab.texts(css("h1, .status")), downloaded(tab).map(row => row.contains("NOT CLEARED")))
  tab.click(spare_switch)
  on_sheet = downloaded(tab)
  expect (tab.texts(css("h1, .status")), on_sheet.map(row => row.contains("NOT CLEARED"))) == before

  first_page = tab.texts(css(".spare"))
  tab.click("Next page")
  on_list = first_page + tab.texts(css(".spare"))
  wharf_rows = on_sheet.filter(row => row.contains("Wharf from the water"))
  expect on_list.size == 30 and wharf_rows.size == 30
  for i in 0..30 {
    is_blocked = 12 + i < 14 or 19 + i > 46
    (from, to) = if is_blocked { (12 + i, 19 + i) } else { (max(10 + i, 14), min(21 + i, 46)) }
    expect on_list[i] == if is_blocked { "No spare seconds" } else { "With spare: 0:{from}–0:{to}" }
    expect wharf_rows[i].starts_with("00:00:{from}|00:00:{to}|")
  }
}

test "the spare seconds and their switch fit a phone and a tablet" {
  set_time_limit(120s)
  tab = keep_with_spare(["59_79_kept_geiranger", "14_46_kept_bergen"])
  for width in [320, 360, 700, 900] {
    tab.resize(width, 740)
    expect not tab.overflows_horizontally(css("html"))
    expect not tab.overflows_horizontally(css("main"))
    boxes = tab.bounding_boxes(css(".spare, tbody button, main [role=switch]"))
    expect boxes.size == 5 and boxes.all(box => box.x >= 0.0 and box.x + box.width <= F64(width))
  }
}
