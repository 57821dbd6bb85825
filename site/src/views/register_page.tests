import json
import test_tabs { BrowserTab, css, open_tab }
import ../helpers/recording { buy_one_day, form_terms, letter_seconds, save }
import ../helpers/searching { card }
import ../helpers/tables { download_sheet, sheet_rows, table_rows }
import ../rules/samples

with test_tabs

const cp_900 = "CP-900 on Canal tracking shot"

fn rows(tab: BrowserTab) -> List<Text> {
  table_rows(tab, ["Agreement", "Material", "Terms", "Seconds", "Status"])
}

fn references(tab: BrowserTab) -> Text { rows(tab).map(row => Text(row.cut(' ').0)).join(" ") }

fn citations(tab: BrowserTab) -> List<Text> {
  tab.visit("/?page=cuts")
  sheet_rows(download_sheet(tab), ["Material", "Agreements"])
}

test "an empty register says what to do, even while the search is unfinished" {
  tab = open_tab("/?in=")
  tab.click("Agreements (0)")
  expect tab.texts(css(".empty")) == ["Open a clip, and record an agreement under its Permissions."]
}

test "one day that's bought and then signed clears its seconds, and reaches the sheet" {
  tab = open_tab("/")
  buy_one_day(tab, is_signed: false)
  tab.click("Agreements (1)")
  listed = "CP-900 Signe Vestergård|Canal tracking shot Sails in the canal at dusk|"
    + "For streaming in Norway, Sweden, Denmark, Finland and Iceland on 1 Sep 2027|0:00–0:20"
  expect rows(tab) == ["{listed}|Unsigned"]
  tab.click("Edit {cp_900}")
  tab.click("Signed")
  tab.click("Save")
  expect rows(tab) == ["{listed}|Signed"] and not tab.address().contains("CP-900")

  tab.click("All results")
  expect tab.texts(css("h1")) == ["4 of 12 clips have 20 seconds you can air"]
  expect card(tab, "copenhagen") == ["20 s cleared at 0:00–0:20."]
  tab.click("Sails in the canal at dusk")
  tab.type("Out", "21")
  expect tab.texts(css(".cut h2")) == ["Not cleared"]
  tab.type("Out", "20")
  tab.click("Add to cut list")
  expect citations(tab)
    == ["Canal tracking shot|CP-301 CP-302 CP-303 CP-900 (recorded here)", "Café chatter|OWN-1"]
}

test "a removal reaches another tab and leaves the results as they were, until it's undone" {
  tab = open_tab("/")
  buy_one_day(tab)
  tab.click("Add to cut list")
  tab.reload()
  expect tab.texts(css(".cut h2")) == ["Cleared to air"]
  (cuts, results) = (open_tab("/?page=cuts"), open_tab("/"))
  tab.click("Agreements (1)")
  tab.click("Remove {cp_900}")
  expect cuts.texts(css(".status")) == ["Blocked by Canal tracking shot"]
  expect results.texts(css("main")) == open_tab("/", browser: "fresh").texts(css("main"))
  tab.click("Undo")
  expect cuts.texts(css(".status")) == ["Cleared"]
}

test "an edit closes a one-second gap, and a cut that stops before it cites only what it airs" {
  tab = open_tab("/?page=reykjavik")
  expect letter_seconds(tab) == "0:11–0:20"
  for (reference, from, to) in [("RV-900", "0:11", "0:15"), ("RV-901", "0:16", "0:20")] {
    tab.click("Record an agreement")
    save(tab, reference, [("From", from), ("To", to)])
  }

  tab.type("Out", "15")
  tab.click("Add to cut list")
  tab.click("All results")
  expect card(tab, "reykjavik") == [
    "1 permission away at 0:00–0:20. The longest cleared stretch is 15 s.",
    "Long lens on the swell (footage). Not cleared for television and streaming in Iceland "
      + "from 1 Mar 2027 to 29 Feb 2028.",
  ]
  cited = citations(tab)
  expect cited[1] == "Long lens on the swell|RV-160 RV-161 RV-900 (recorded here)"

  tab.click("Agreements (2)")
  tab.click("Edit RV-901 on Long lens on the swell")
  expect form_terms(tab) == "0:16–0:20|2027-03-01 2028-02-29|Television Streaming|Iceland|signed"
  tab.type("From", "0:15")
  tab.type("Reference", "rv-900")
  tab.click("Save")
  expect tab.texts(css("#refusal"))
    == ["This material already has an agreement with that reference."]
  tab.type("Reference", "RV-901")
  tab.click("Save")
  tab.click("All results")
  expect card(tab, "reykjavik") == ["20 s cleared at 0:00–0:20."]
  expect citations(tab) == cited
}

test "an edit and an Undo keep an agreement's place" {
  tab = open_tab("/?page=copenhagen")
  for reference in ["C", "A", "B"] {
    tab.click("Record an agreement")
    save(tab, reference, is_signed: false)
  }

  tab.click("Agreements (3)")
  tab.click("Edit A on Canal tracking shot")
  save(tab, "Z")
  tab.click("Remove C on Canal tracking shot")
  expect references(tab) == "Z B"
  tab.click("Undo")
  expect references(tab) == "C Z B"
}

test "editing a row of a sorted register opens that row's agreement" {
  set_time_limit(120s)
  tab = open_tab("/?page=copenhagen")
  for (reference, from, to) in [
    ("C", "0:00", "0:05"), ("A", "0:05", "0:10"), ("B", "0:10", "0:20"),
  ] {
    tab.click("Record an agreement")
    save(tab, reference, [("From", from), ("To", to)], is_signed: false)
  }

  tab.click("Agreements (3)")
  tab.click(css("thead button", text: "Agreement"))
  expect references(tab) == "A B C"
  tab.click(css("tbody tr:first-child button:first-of-type"))
  expect (tab.value("Reference"), tab.value("From"), tab.value("To")) == ("A", "0:05", "0:10")
}

test "Undo says so, and does nothing, if another tab has reused the reference" {
  (tab, other) = (open_tab("/"), open_tab("/?page=copenhagen"))
  buy_one_day(tab)
  tab.click("Agreements (1)")
  tab.click("Remove {cp_900}")
  other.click("Record an agreement")
  save(other, "cp-900")
  tab.click("Undo")
  expect tab.is_visible(
    "CP-900 can’t be put back, since its reference has been reused on Canal tracking shot."
  )
  expect references(tab) == "cp-900"
}

test "two open forms both save, unless they give one reference" {
  tabs = [open_tab("/?page=copenhagen"), open_tab("/?page=copenhagen")]
  for tab in tabs { tab.click("Record an agreement") }
  for tab in tabs { save(tab, "CP-900") }
  expect tabs[1].texts(css("#refusal"))
    == ["This material already has an agreement with that reference."]
  save(tabs[1], "CP-901", is_signed: false)
  tabs[0].click("Agreements (2)")
  expect references(tabs[0]) == "CP-900 CP-901"
}

test "an edit doesn't undo what another tab did while the form was open" {
  tab = open_tab("/")
  buy_one_day(tab)
  tab.click("Agreements (1)")
  tab.click("Edit {cp_900}")
  other = open_tab("/?page=agreements")
  if each(true, false) {
    other.click("Remove {cp_900}")
  } else {
    other.click("Edit {cp_900}")
    save(other, "CP-900", [("To", "0:05")])
  }

  before = tab.stored(:unsent, "agreements")
  save(tab, "CP-901", is_signed: false)
  expect tab.has_text(css("#refusal"), "has changed or gone") and tab.value("Reference") == "CP-901"
  expect tab.stored(:unsent, "agreements") == before
}

test "thirty agreements are all reached, oldest first, in the register and their material's table" {
  set_time_limit(120s)
  clip = archive.find("saimaa") else panic("no such clip")
  names = List.filled_by(30, i => "R-{99 - i}")
  var kept = register.empty
  for i, name in names {
    kept.record(clip, clip.layers[0], samples.draft(name, i, i + 1))
  }

  tab = open_tab("/?page={each("agreements", "saimaa")}")
  tab.store(:unsent, "agreements", json.encode(kept))
  first_page = table_rows(tab, ["Agreement"])
  tab.click("Next page")
  expect (first_page + table_rows(tab, ["Agreement"])).map(it => Text(it.first_bytes(4))) == names
}

// The form once took any year. This saves R1 from 1 October of the year 27, beside a sound A1.
fn save_a_short_year(tab: BrowserTab) {
  tab.click("Trawlers run from the storm")
  tab.click("Record an agreement")
  save(tab, "R1", [("First day", "2027-10-01")])
  tab.visit("/?page=copenhagen")
  tab.click("Record an agreement")
  save(tab, "A1")
  whole = tab.stored(:unsent, "agreements") else panic("nothing was saved")
  tab.store(:unsent, "agreements", whole.replace(`"first":21092`, `"first":-709393`))
}

fn verdict(tab: BrowserTab, clip_id: Str) -> List<Text> {
  tab.visit("/?page=0_20_kept_{clip_id}")
  tab.texts(css(".cut h2"))
}

test "a saved agreement with a short year is marked, and clears nothing until it's edited" {
  set_time_limit(120s)
  tab = open_tab("/")
  save_a_short_year(tab)
  expect verdict(tab, "reykjavik") == ["Not cleared"]
  expect verdict(tab, "copenhagen") == ["Cleared to air"]
  tab.click("Agreements (2)")
  expect rows(tab)[0].ends_with("from 1 Oct 0027 to 29 Feb 2028|0:11–0:20|Check the year Signed")
  expect rows(tab)[1].ends_with("|Signed") and not tab.has_text(css("main"), "couldn’t be read")
  tab.click("Remove R1 on Long lens on the swell")
  tab.click("Undo")
  tab.click("Edit R1 on Long lens on the swell")
  expect tab.value("First day") == "0027-10-01"
  save(tab, "R1", [("First day", "2027-03-01")], is_signed: false)
  expect tab.texts(css(".status")) == ["Signed", "Signed"]
  expect verdict(tab, "reykjavik") == ["Cleared to air"]
}

test "one with a short year stays out of the calendar, letter and sheet, but keeps its reference" {
  set_time_limit(120s)
  tab = open_tab("/?page=0_20_kept_reykjavik&in=NO")
  tab.click("Add to cut list")
  tab.visit("/")
  save_a_short_year(tab)
  expect citations(tab)[1] == "Long lens on the swell|RV-160 RV-161"
  tab.visit("/?page=0_20_kept_reykjavik")
  expect tab.texts(css("#line-tv-iceland > span")) == ["366 days missing"]
  expect tab.texts(css(".note")) == ["Recorded here · 0:11–0:20 · Signed · Check the year"]
  tab.click("Draft a request")
  expect tab.has_text(css(".letter"), "RV-161 (Brimalda Pictures).")
  tab.click("Close")
  tab.click("Record an agreement")
  save(tab, "r1")
  expect tab.has_text(css("#refusal"), "already has")
}

// R1 on Oslo's fiddler, from 1 October of the year 27 to 29 February 2028.
fn open_with_short_year(is_signed: Bool) -> BrowserTab {
  tab = open_tab("/")
  tab.store(
    :unsent,
    "agreements",
    `{"entries":[{"serial":0,"clip_id":"oslo","material":"Street fiddler","recorded":{"terms":`
      + `{"reference":"R1","licensor":"Signe Vestergård",`
      + `"countries":["norway","sweden","denmark","finland","iceland"],`
      + `"outlets":["tv","streaming"],"term":{"first":-709393,"last":21243}},`
      + `"span":{"from":8,"to":26},"is_signed":`
      + "{is_signed}"
      + `}}],"next_serial":1}`,
  )
  tab
}

test "a signed one with a short year is on record for the card, but doesn't count for the letter" {
  tab = open_with_short_year(true)
  expect card(tab, "oslo")[1]
    == "Street fiddler (performance on camera). Not cleared for television and streaming "
      + "in all 5 countries from 1 Mar 2027 to 29 Feb 2028."
  tab.click("A fiddler on the pier")
  expect tab.texts(css(".scope")) == ["This goes by 0:08–0:20. Its other seconds may differ."]
  tab.click("Draft a request")
  expect tab.has_text(css(".letter"), "Agreements on record: none.")
}

test "an unsigned one with a short year is only awaited, and has both marks" {
  tab = open_with_short_year(false)
  expect card(tab, "oslo")[1]
    == "Street fiddler (performance on camera). No permission is on record. Awaiting signature: R1."
  tab.click("Agreements (1)")
  expect table_rows(tab, ["Status"]) == ["Check the year Unsigned"]
}
