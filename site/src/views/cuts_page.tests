import test_tabs { BrowserTab, css, open_tab }
import ../helpers/saved_cuts { bergen_cut, cut_with_sound, narvik_cut, saved_list }
import ../helpers/tables { download_sheet, sheet_rows, table_rows }

with test_tabs

fn rows(tab: BrowserTab) -> List<Text> {
  table_rows(tab, ["Clip", "Cut", "Seconds", "Sound", "Clearance"])
}

test "only a cleared cut can be added, and only once" {
  tab = open_tab("/?page=bergen")
  tab.click("Add to cut list")
  expect tab.is_disabled("In your cut list")
  tab.type("Out", "47")
  expect tab.is_disabled("Add to cut list") and tab.is_visible("Cut list (1)")
}

test "kept cuts outlast a reload, and are checked again when the search changes" {
  tab = open_tab("/?page=gothenburg")
  tab.click("Add to cut list")
  tab.visit("/?page=alesund")
  tab.click("Add to cut list")
  tab.click("Cut list (2)")
  tab.reload()
  expect tab.texts(css("h1")) == ["2 of 2 cuts cleared, running 72 seconds"]
  tab.click("Cinema")
  expect tab.texts(css("h1")) == ["1 of 2 cuts cleared, running 44 seconds"]
  expect rows(tab) == [
    "Night shift at the container port|0:12–0:40|28|On|Blocked by Cranes at work and Steel Lullaby",
    "The herring fleet sails|0:00–0:44|44|Muted|Cleared",
  ]
}

test "a short cut is still cleared, and a muted one isn't blamed on its sound" {
  tab = open_tab("/?page=gothenburg")
  tab.click("Mute the sound")
  tab.type("Out", "17")
  tab.click("Add to cut list")
  tab.click("Cut list (1)")
  expect tab.texts(css(".status")) == ["Cleared"]
  tab.click("Cinema")
  expect tab.texts(css(".status")) == ["Blocked by Cranes at work"]
}

test "a blocked cut opens as itself, and not as a cleared part of the same clip" {
  tab = open_tab("/?page=bergen&on=tv")
  tab.type("Out", "22")
  tab.click("Add to cut list")
  tab.click("Cut list (1)")
  tab.click("Streaming")
  expect tab.texts(css(".status")) == ["Blocked by Herring Waltz"]
  tab.click(css("a.source"))
  expect tab.texts(css(".extent, .cut h2")) == ["Your cut: 0:00–0:22, 22 seconds", "Not cleared"]
  expect tab.texts(css("[role=tab][aria-selected=true]")) == ["Herring Waltz"]
}

test "removing a row of a sorted list removes that row's cut, and the sheet keeps the list's order" {
  set_time_limit(120s)
  tab = open_tab("/")
  for page in ["14_46_kept_bergen", "0_20_kept_torshavn", "12_40_kept_gothenburg"] {
    tab.visit("/?page={page}")
    tab.click("Add to cut list")
  }

  (wharf, port) = ("Morning at the old wharf", "Night shift at the container port")
  tab.click("Cut list (3)")
  tab.click(css("thead button", text: "Seconds"))
  expect table_rows(tab, ["Clip"]) == ["The ferry comes home", port, wharf]
  tab.click(css("tbody tr:first-child button"))
  expect tab.texts(css("h1")) == ["2 of 2 cuts cleared, running 60 seconds"]
  expect table_rows(tab, ["Clip"]) == [port, wharf]
  expect sheet_rows(download_sheet(tab), ["Clip"]) == [wharf, wharf, port, port]
}

test "a saved cut that runs past its clip isn't cleared" {
  tab = open_tab("/?page=cuts")
  tab.store(:local, "cuts", saved_list([cut_with_sound("skagen", 0, 9_000_000_000_000)]))
  expect tab.texts(css(".status")) == ["Blocked by unlogged seconds"]
}

test "a saved cut that runs far past its clip can still be removed" {
  tab = open_tab("/?page=cuts")
  tab.store(:local, "cuts", saved_list([cut_with_sound("bergen", 20, 9_000_000_000_000)]))
  expect tab.texts(css(".status")) == ["Blocked by Singing fishmonger"]
  tab.click(css("tbody button"))
  expect tab.texts(css("h1")) == ["Your cut list is empty"]
}

test "the sheet lists what's aired, the agreements that it rests on, and what's missing" {
  tab = open_tab("/?page=gothenburg&in=NO&on=tv")
  tab.click("Add to cut list")
  tab.click("Mute the sound")
  tab.click("Add to cut list")
  tab.click("Cut list (2)")
  tab.click("Cinema")
  file = download_sheet(tab)
  expect sheet_rows(file, ["For"])[0]
    == "television and cinema in Norway from 1 Mar 2027 to 29 Feb 2028"
  expect sheet_rows(file, ["In", "Out", "Sound", "Cut", "Material", "Agreements", "Missing"]) == [
    "00:00:12|00:00:40|kept|NOT CLEARED|Cranes at work|GB-201|",
    "00:00:12|00:00:40|kept|NOT CLEARED|Steel Lullaby|MUS-24|"
      + "Not cleared for cinema in Norway from 1 Mar 2027 to 29 Feb 2028.",
    "00:00:12|00:00:40|muted|Cleared|Cranes at work|GB-201|",
  ]
}

test "a cut whose clip has left the archive is listed, counted and on the sheet, as not cleared" {
  tab = open_tab("/")
  tab.store(:unsent, "cuts", saved_list([narvik_cut, bergen_cut]))
  tab.click("Cut list (2)")
  expect tab.texts(css("h1")) == ["1 of 2 cuts cleared, running 32 seconds"]
  before = rows(tab)
  expect before == [
    "narvik|0:05–0:25|20|Muted|No longer in the archive",
    "Morning at the old wharf|0:14–0:46|32|On|Cleared",
  ]
  expect tab.texts(css("tbody a")) == ["Morning at the old wharf"]

  file = download_sheet(tab)
  expect sheet_rows(file, [
    "Clip", "In", "Out", "Sound", "Cut", "Material", "Agreements", "Missing",
  ])
    == [
      "narvik|00:00:05|00:00:25|muted|NOT CLEARED|||This clip is no longer in the archive.",
      "Morning at the old wharf|00:00:14|00:00:46|kept|Cleared|Wharf from the water|OWN-1|",
      "Morning at the old wharf|00:00:14|00:00:46|kept|Cleared|Gulls and engines|OWN-1|",
    ]
  purposes = sheet_rows(file, ["For"])
  expect purposes[0] == purposes[1]

  tab.click("Remove narvik, 0:05–0:25")
  expect tab.texts(css("h1")) == ["1 of 1 cut cleared, running 32 seconds"]
  tab.click("Undo")
  expect rows(tab) == before
}

// What may have become of a saved cut that starts at `from` and lasts up to 30 seconds.
table Fate     | clip_id: Str      | from: Int | title: Str                     | clearance: Str {
  cleared      | "bergen"          | 14        | "Morning at the old wharf"     | "Cleared"
  blocked      | "reykjavik"       | 11        | "Trawlers run from the storm"  | "Blocked by Long lens on the swell"
  past_the_end | "skagen"          | 20        | "Last light on the breakwater" | "Blocked by unlogged seconds"
  withdrawn    | "narvik"          | 14        | "narvik"                       | "No longer in the archive"
  renamed      | "Bergen, \"old\"" | 14        | "Bergen, \"old\""              | "No longer in the archive"
}

// Thirty cuts take two pages of the table.
test "whatever has become of the saved cuts, the list and the sheet have each one, in order" {
  set_time_limit(120s)
  pair = [Fate.all[each(0..Fate.all.size)], Fate.all[each(0..Fate.all.size)]]
  kept = List.filled_by(30, i => (pair[i % 2], i + 1))
  tab = open_tab("/?page=cuts")
  saved =
    kept.map(((fate, seconds)) => cut_with_sound(fate.clip_id, fate.from, fate.from + seconds))
  tab.store(:unsent, "cuts", saved_list(saved))

  cleared = kept.filter(((fate, _)) => fate == :cleared).map(((_, seconds)) => Int(seconds))
  expect tab.is_visible("Cut list (30)")
  expect tab.texts(css("h1"))
    == ["{cleared.size} of 30 cuts cleared, running {cleared.sum()} seconds"]

  columns: List<Text> = ["Clip", "Seconds", "Clearance"]
  first_page = table_rows(tab, columns)
  tab.click("Next page")
  expect first_page + table_rows(tab, columns)
    == kept.map(((fate, seconds)) => "{fate.title}|{seconds}|{fate.clearance}")

  // A cut has a row for each piece of its material.
  var on_sheet = List<Text>()
  for cut in sheet_rows(download_sheet(tab), ["Clip", "Out", "Cut"]) {
    if on_sheet.last() != cut { on_sheet.push(cut) }
  }

  expect on_sheet == kept.map(((fate, seconds)) => {
    standing = if fate == :cleared { "Cleared" } else { "NOT CLEARED" }
    "{fate.title}|00:00:{fate.from + seconds}|{standing}"
  })
}
