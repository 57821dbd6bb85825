import test_tabs { css, open_tab }
import ./helpers/recording
import ./helpers/tables { download_sheet, sheet_rows }

with test_tabs

test "README.md's example runs as shown" {
  tab = open_tab("/")
  expect tab.texts(css("h1")) == ["3 of 12 clips have 20 seconds you can air"]
  expect tab.texts(css(".result h3"))[0] == "Morning at the old wharf"
  tab.click("Morning at the old wharf")
  verdict = css(".extent, .cut h2, .cut li")
  cleared: List<Text> = ["Your cut: 0:14–0:46, 32 seconds", "Cleared to air"]
  expect tab.texts(verdict) == cleared
  tab.type("In", "13")
  expect tab.texts(verdict)[1..] == [
    "Not cleared",
    "Herring Waltz (music). Not cleared for streaming in all 5 countries "
      + "from 1 Mar 2027 to 29 Feb 2028.",
  ]
  tab.click("Longest cleared stretch")
  expect tab.texts(verdict) == cleared

  tab.click("Add to cut list")
  tab.click("Cut list (1)")
  expect tab.texts(css("h1")) == ["1 of 1 cut cleared, running 32 seconds"]
  cut = "Morning at the old wharf|00:00:14|00:00:46|kept|Cleared|television and streaming in "
    + "Norway, Sweden, Denmark, Finland and Iceland from 1 Mar 2027 to 29 Feb 2028"
  expect sheet_rows(download_sheet(tab), [
    "Clip", "In", "Out", "Sound", "Cut", "For", "Material", "Agreements", "Missing",
  ]) == ["{cut}|Wharf from the water|OWN-1|", "{cut}|Gulls and engines|OWN-1|"]
}

test "every screen fits a phone, where the search folds away" {
  set_time_limit(120s)
  tab = open_tab("/?page=bergen")
  tab.resize(360, 740)
  tab.click("Add to cut list")
  for page in ["cuts", "tromso", "stockholm", ""] {
    tab.visit("/?page={page}")
    expect not tab.overflows_horizontally(css("html"))
  }

  expect not tab.is_visible("Scandinavia")
  tab.click("Change the search")
  expect tab.is_visible("Scandinavia")
}

test "the form and the register fit a phone, and so does a long reference wherever it shows" {
  set_time_limit(120s)
  tab = open_tab("/?page=copenhagen")
  tab.resize(360, 740)
  tab.click("Record an agreement")
  form = tab.bounding_box(css("dialog"))
  expect form.x >= 0.0 and form.x + form.width <= 360.0 and form.height <= 740.0
  expect not tab.overflows_horizontally(css("dialog"))
  recording.save(tab, "W".repeat(80), [("Licensor", "W".repeat(80))], is_signed: false)
  for page in ["copenhagen", "", "agreements"] {
    tab.visit("/?page={page}")
    expect not tab.overflows_horizontally(css("html"))
    expect tab.bounding_boxes(css(".blockers span, .standing, tbody button"))
      .all(box => box.x + box.width <= 360.0)
  }

  buttons = tab.bounding_boxes(css("tbody button"))
  expect buttons.size == 2 and not buttons[0].overlaps(buttons[1])
}

test "neither the form nor the register panics under random use" {
  set_time_limit(120s)
  tab = open_tab("/")
  recording.buy_one_day(tab)
  tab.click(each("Record an agreement", "Agreements (1)"))
  tab.run_random_steps(30)
}

test "no screen panics under random use" {
  set_time_limit(120s)
  open_tab("/?page={each("", "bergen", "tromso", "cuts")}").run_random_steps(30)
}
