import test_tabs { css, open_tab }
import ../helpers/recording { open_form, save }
import ../helpers/searching { card }
import ../helpers/tables { table_rows }

with test_tabs

test "a near miss opens on its blocker, with the missing day between two agreements" {
  tab = open_tab("/?page=copenhagen")
  expect tab.texts(css("#line-tv-norway > span")) == ["CP-301"]
  expect tab.texts(css("#line-streaming-norway > span")) == ["CP-302", "CP-303", "1 day missing"]

  // The 1st of September is 184 days after the 1st of March.
  line = tab.bounding_box(css("#line-streaming-norway"))
  gap = tab.bounding_box(css("#line-streaming-norway .gap"))
  later = tab.bounding_box(css("#line-streaming-norway .term", text: "CP-303"))
  expect (366.0 * (gap.x - line.x) / line.width).round() == 184.0
  expect (366.0 * later.width / line.width).round() == 181.0
}

test "each country and outlet shows the agreements that it rests on" {
  tab = open_tab("/?page=gothenburg")
  expect tab.texts(css(".standing"))
    == ["Footage. Permitted for every country, outlet and day you asked for."]
  expect tab.texts(css("#line-streaming-sweden > span")) == ["GB-201"]
  expect tab.texts(css("#line-streaming-iceland > span")) == ["GB-203", "GB-204"]
  tab.click("6 months")
  expect tab.texts(css("#line-streaming-iceland > span")) == ["GB-203"]
  tab.click(css("[role=tab]", text: "Painted silo"))
  expect tab.texts(css(".standing")) == ["Artwork in shot. No permission is on record."]
  expect tab.texts(css("#line-tv-norway > span")) == ["184 days missing"]
}

test "the table gives an agreement's terms" {
  tab = open_tab("/?page=stockholm")
  columns: List<Text> = ["Agreement", "Licensor", "Countries", "Outlets", "From", "Through"]
  expect tab.texts(css("thead th")) == columns
  expect table_rows(tab, columns)
    == ["ST-520|Kölvatten Media|NO SE DK FI IS FO GL|Television, Streaming|1 Mar 2023|28 Feb 2028"]
}

test "the letter asks for just what's missing, and isn't offered if nothing is" {
  tab = open_tab("/?page=stockholm&in=NO.SE")
  tab.click("Draft a request")
  tab.click("Copy the letter")
  expect tab.copied() == """
    Hello,

    We would like to use “Chase boat camera”, which is at 0:14–0:20 in our archive clip “Regatta past the old town”.

    We need permission for:
    - television and streaming in Norway and Sweden on 29 Feb 2028

    Agreements on record: ST-520 (Kölvatten Media).

    Could you grant this, or tell us who can?
    """
  tab.click("Close")
  tab.click("6 months")
  expect not tab.is_visible("Draft a request")
}

test "an agreement that gives a single wanted day is still drawn" {
  tab = open_tab("/?page=copenhagen&dates=2027-08-31_2027-09-02")
  expect tab.texts(css("#line-streaming-norway > span")) == ["CP-302", "CP-303", "1 day missing"]
}

test "the tabs mark the material that lacks permission, whether it's seen or heard" {
  tab = open_tab("/?page=bergen")
  expect tab.texts(css("[role=tab]:has(.lacking)")) == ["Singing fishmonger", "Herring Waltz"]
}

test "each outlet's calendar runs over its own dates" {
  tab = open_tab("/?page=copenhagen&on=tv_2027-03-05_2027-03-06.streaming")
  expect tab.texts(css(".ends span")) == ["5 Mar 2027", "6 Mar 2027", "1 Mar 2027", "29 Feb 2028"]
}

test "the letter asks for each of several gaps" {
  tab = open_tab("/?page=copenhagen&in=NO&on=tv.streaming.cinema")
  tab.click("Draft a request")
  tab.click("Copy the letter")
  copied = tab.copied() else panic("nothing was copied")
  expect copied.lines().filter(line => line.starts_with("- "))
    == ["- streaming in Norway on 1 Sep 2027", "- cinema in Norway from 1 Mar 2027 to 29 Feb 2028"]
}

test "the letter names the material's seconds in the cut, muted or not, or else all of them" {
  (trim, times) = each(
    ("10_30_kept", "0:10–0:18 and 0:26–0:30"),
    ("17_26_muted", "0:17–0:18"),
    ("18_26_kept", "0:00–0:18 and 0:26–0:44"),
    ("5_5_kept", "0:00–0:18 and 0:26–0:44"),
  )
  tab = open_tab("/?page={trim}_alesund")
  tab.click(css("[role=tab]", text: "Unnamed announcer"))
  tab.click("Draft a request")
  expect tab.has_text(css(".letter"), "which is at {times} in our archive")
}

test "part of an answer moves the window, and a wider cut lacks what its extra second does" {
  tab = open_tab("/?page=oslo")
  open_form(tab, "Street fiddler")
  tab.click("Streaming")
  save(tab, "OS-900", [("From", "0:18"), ("To", "0:26")])
  tab.click("All results")
  year = "from 1 Mar 2027 to 29 Feb 2028"
  expect card(tab, "oslo") == [
    "1 permission away at 0:18–0:38. The longest cleared stretch is 12 s.",
    "Street fiddler (performance on camera). Not cleared for streaming in all 5 countries {year}.",
  ]

  tab.click("A fiddler on the pier")
  expect tab.texts(css("#line-tv-norway > span")) == ["OS-900"]
  tab.type("In", "17")
  expect tab.texts(css(".blockers li, .scope")) == [
    "Street fiddler (performance on camera). "
      + "Not cleared for television and streaming in all 5 countries {year}.",
    "This goes by 0:17–0:26. Its other seconds may differ.",
  ]
  expect tab.texts(css("#line-tv-norway > span")) == ["366 days missing"]
  tab.click("Draft a request")
  expect tab.has_text(css(".letter"), "- television and streaming in Norway")
  tab.click("Close")

  tab.click("Record an agreement")
  tab.click("Television")
  save(tab, "OS-901", [("From", "0:08"), ("Last day", "2028-02-28")])
  tab.click("All results")
  expect card(tab, "oslo") == [
    "1 permission away at 0:18–0:38. The longest cleared stretch is 12 s.",
    "Street fiddler (performance on camera). "
      + "One day short: streaming in all 5 countries on 29 Feb 2028.",
  ]
  expect tab.texts(css(".group-near_miss h3"))[1..3]
    == ["A fiddler on the pier", "Regatta past the old town"]
  expect tab.texts(css("#clip-oslo .ways a"))
    == ["Drop streaming", "End by 28 Feb 2028", "Settle for 12 s"]
}

test "a one-second gap shows on the timeline, and the tabs and the calendar follow the cut" {
  tab = open_tab("/?page=reykjavik")
  for (reference, from, to) in [("RV-900", "0:11", "0:15"), ("RV-901", "0:16", "0:20")] {
    tab.click("Record an agreement")
    save(tab, reference, [("From", from), ("To", to)])
  }

  expect tab.texts(css(".piece"))[1..5]
    == ["Cleared 0:11–0:15", "Not cleared 0:15–0:16", "Cleared 0:16–0:20", "Not cleared 0:20–0:52"]
  shown = css("[role=tab]:has(.lacking), #line-tv-iceland > span")
  expect tab.texts(shown) == ["Long lens on the swell", "366 days missing"]
  tab.type("Out", "15")
  expect tab.texts(shown) == ["RV-900"] and not tab.is_visible("Draft a request")

  // The material isn't in this cut, so all its seconds count.
  tab.type("Out", "11")
  expect tab.texts(shown) == ["Long lens on the swell", "366 days missing"]
}

test "the table marks each recorded agreement, with its seconds and whether it's signed" {
  tab = open_tab("/?page=oslo&in=NO&on=tv")
  tab.click("Record an agreement")
  save(tab, "OS-900", is_signed: false)
  tab.click("Record an agreement")
  save(tab, "OS-901", [("To", "0:09")])
  expect tab.texts(css("tbody .note"))
    == ["Recorded here · 0:08–0:20 · Unsigned", "Recorded here · 0:08–0:09 · Signed"]
  expect table_rows(tab, ["Licensor", "Countries", "Outlets", "From", "Through"])[0]
    == "Signe Vestergård|NO|Television|1 Mar 2027|29 Feb 2028"
}
