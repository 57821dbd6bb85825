// The cut list's switch for spare seconds, and what it does to the list and the sheet.
import test_tabs { BrowserTab, css, open_tab }
import ../helpers/recording
import ../helpers/saved_cuts { cut_with_sound, narvik_cut, saved_list }
import ../helpers/searching { add_country }
import ../helpers/tables { download_sheet, sheet_rows, table_rows }

with test_tabs

const spare_switch = "Spare seconds for dissolves"

// Keeps cuts that are named as in a link, and then turns the switch on.
fn keep_with_spare(pages: [Str], words: Str = "harbor") -> BrowserTab {
  tab = open_tab("/")
  for page in pages {
    tab.visit("/?page={page}")
    tab.click("Add to cut list")
  }

  tab.type("Footage of", words)
  tab.click("Cut list ({pages.size})")
  expect not tab.is_checked(spare_switch) and tab.count(css(".spare")) == 0
  tab.click(spare_switch)
  tab
}

fn listed(tab: BrowserTab) -> List<Text> {
  table_rows(tab, ["Cut", "Seconds", "Sound", "Clearance"])
}

fn downloaded(tab: BrowserTab) -> List<Text> {
  sheet_rows(download_sheet(tab), ["In", "Out", "Sound", "Cut", "Material", "Agreements"])
}

test "a cut gets two spare seconds at each end, which its seconds don't count" {
  tab = keep_with_spare(["20_40_kept_bergen"])
  expect listed(tab) == ["0:20–0:40 With spare: 0:18–0:42|20|On|Cleared"]
  expect tab.texts(css("h1")) == ["1 of 1 cut cleared, running 20 seconds"]
  expect downloaded(tab) == [
    "00:00:18|00:00:42|kept|Cleared|Wharf from the water|OWN-1",
    "00:00:18|00:00:42|kept|Cleared|Gulls and engines|OWN-1",
  ]
}

test "the switch is remembered, and changes neither the address nor the kept cut" {
  set_time_limit(120s)
  tab = keep_with_spare(["20_40_kept_bergen"])
  tab.reload()
  expect tab.is_checked(spare_switch)
  address = tab.address()
  tab.click(css("a.source"))
  expect tab.texts(css(".extent")) == ["Your cut: 0:20–0:40, 20 seconds"]
  expect tab.is_visible("In your cut list")

  tab.click("Cut list (1)")
  tab.click(spare_switch)
  expect tab.address() == address
  expect listed(tab) == ["0:20–0:40|20|On|Cleared"]
  expect downloaded(tab) == [
    "00:00:20|00:00:40|kept|Cleared|Wharf from the water|OWN-1",
    "00:00:20|00:00:40|kept|Cleared|Gulls and engines|OWN-1",
  ]
  tab.reload()
  expect not tab.is_checked(spare_switch)
}

test "spare seconds stop at the ends of a clip" {
  tab = keep_with_spare(["0_10_kept_skagen", "1_13_kept_skagen", "0_14_kept_skagen"])
  expect tab.texts(css(".spare"))
    == ["With spare: 0:00–0:12", "With spare: 0:00–0:14", "No spare seconds"]
  expect tab.texts(css("h1")) == ["3 of 3 cuts cleared, running 36 seconds"]
}

test "spare seconds reach back across a minute" {
  tab = keep_with_spare(["59_79_kept_geiranger"], words: "ferry")
  expect tab.texts(css(".spare")) == ["With spare: 0:57–1:20"]
  expect downloaded(tab) == [
    "00:00:57|00:01:20|kept|Cleared|Down the fjord|OWN-1",
    "00:00:57|00:01:20|kept|Cleared|Waterfalls|OWN-1",
  ]
}

test "a muted cut's spare seconds are muted" {
  tab = keep_with_spare(["20_40_muted_helsinki"])
  expect tab.texts(css(".spare")) == ["With spare: 0:18–0:42"]
  expect downloaded(tab) == ["00:00:18|00:00:42|muted|Cleared|Frozen south harbor|OWN-1"]
}

test "neighbors stay two cuts, and Undo brings back the spare seconds" {
  tab = keep_with_spare(["18_30_kept_bergen", "30_42_kept_bergen"])
  both = listed(tab)
  expect both == [
    "0:18–0:30 With spare: 0:16–0:32|12|On|Cleared",
    "0:30–0:42 With spare: 0:28–0:44|12|On|Cleared",
  ]
  expect tab.texts(css("h1")) == ["2 of 2 cuts cleared, running 24 seconds"]
  tab.click("Remove Morning at the old wharf, 0:18–0:30")
  expect listed(tab) == both[1..]
  tab.click("Undo")
  expect listed(tab) == both
}

test "a cut has no spare seconds while it's blocked" {
  tab = keep_with_spare(["16_36_kept_gothenburg"])
  expect tab.texts(css(".spare")) == ["With spare: 0:14–0:38"]
  add_country(tab, "Germany", typed: "ger")
  expect listed(tab)
    == ["0:16–0:36 No spare seconds|20|On|Blocked by Cranes at work and Steel Lullaby"]
  expect downloaded(tab) == [
    "00:00:16|00:00:36|kept|NOT CLEARED|Cranes at work|GB-201 GB-202 GB-203 GB-204",
    "00:00:16|00:00:36|kept|NOT CLEARED|Steel Lullaby|MUS-24 MUS-25 MUS-28",
  ]
  tab.press_in("Add a country", "backspace")
  expect tab.texts(css(".spare")) == ["With spare: 0:14–0:38"]
}

test "a cut whose clip has left the archive has no spare seconds" {
  tab = open_tab("/?page=cuts")
  tab.store(:unsent, "cuts", saved_list([narvik_cut]))
  tab.click(spare_switch)
  expect listed(tab) == ["0:05–0:25 No spare seconds|20|Muted|No longer in the archive"]
  expect downloaded(tab) == ["00:00:05|00:00:25|muted|NOT CLEARED||"]
}

// Herring Waltz ends at 0:14, and the fishmonger starts to sing at 0:46.
test "spare seconds stop short of uncleared material, until an agreement for it is signed" {
  tab = keep_with_spare(["14_46_kept_bergen", "15_45_kept_bergen"])
  expect tab.texts(css(".spare")) == ["No spare seconds", "With spare: 0:14–0:46"]
  tab.visit("/?page=bergen")
  recording.open_form(tab, "Singing fishmonger")
  recording.save(tab, "BG-900", [("To", "0:47")])
  tab.click("Cut list (2)")
  expect tab.texts(css(".spare")) == ["With spare: 0:14–0:47", "With spare: 0:14–0:47"]
  expect downloaded(tab)[..3] == [
    "00:00:14|00:00:47|kept|Cleared|Wharf from the water|OWN-1",
    "00:00:14|00:00:47|kept|Cleared|Singing fishmonger|BG-900 (recorded here)",
    "00:00:14|00:00:47|kept|Cleared|Gulls and engines|OWN-1",
  ]
}

test "two tabs share the switch, and one that can't be read is off and harms no cut" {
  first = keep_with_spare(["20_40_kept_bergen"])
  saved = first.stored(:unsent, "cuts")
  second = open_tab("/?page=cuts")
  expect second.texts(css(".spare")) == ["With spare: 0:18–0:42"]
  second.click(spare_switch)
  expect not first.is_checked(spare_switch) and listed(first) == ["0:20–0:40|20|On|Cleared"]

  first.store(:unsent, "spare", "maybe")
  first.reload()
  expect not first.is_checked(spare_switch) and listed(first) == ["0:20–0:40|20|On|Cleared"]
  first.click(spare_switch)
  expect second.texts(css(".spare")) == ["With spare: 0:18–0:42"]
  expect first.stored(:unsent, "cuts") == saved
}

// Thirty cuts take two pages. They begin before Bergen's cleared stretch, and end after it.
test "the list and the sheet give the same times, and the switch changes no cut's clearance" {
  set_time_limit(120s)
  cuts = List.filled_by(30, i => cut_with_sound("bergen", 12 + i, 19 + i))
  tab = open_tab("/?page=cuts")
  tab.store(:unsent, "cuts", saved_list(cuts))
  before = (tab.texts(css("h1, .status")), downloaded(tab).map(row => row.contains("NOT CLEARED")))
  tab.click(spare_switch)
  on_sheet = downloaded(tab)
  expect (tab.texts(css("h1, .status")), on_sheet.map(row => row.contains("NOT CLEARED"))) == before

  first_page = tab.texts(css(".spare"))
  tab.click("Next page")
  on_list = first_page + tab.texts(css(".spare"))
  wharf_rows = on_sheet.filter(row => row.contains("Wharf from the water"))
  expect on_list.size == 30 and wharf_rows.size == 30
  for i in 0..30 {
    is_blocked = 12 + i < 14 or 19 + i > 46
    (from, to) = if is_blocked { (12 + i, 19 + i) } else { (max(10 + i, 14), min(21 + i, 46)) }
    expect on_list[i] == if is_blocked { "No spare seconds" } else { "With spare: 0:{from}–0:{to}" }
    expect wharf_rows[i].starts_with("00:00:{from}|00:00:{to}|")
  }
}

test "the spare seconds and their switch fit a phone and a tablet" {
  set_time_limit(120s)
  tab = keep_with_spare(["59_79_kept_geiranger", "14_46_kept_bergen"])
  for width in [320, 360, 700, 900] {
    tab.resize(width, 740)
    expect not tab.overflows_horizontally(css("html"))
    expect not tab.overflows_horizontally(css("main"))
    boxes = tab.bounding_boxes(css(".spare, tbody button, main [role=switch]"))
    expect boxes.size == 5 and boxes.all(box => box.x >= 0.0 and box.x + box.width <= F64(width))
  }
}
