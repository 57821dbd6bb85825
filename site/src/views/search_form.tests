import test_tabs { css, open_tab, role }
import time { Date }
import ../address
import ../helpers/searching { add_country }
import ../rules/rights { Country }

with test_tabs

test "dropping Iceland clears the clip that lacked it, and adding it blocks that again" {
  tab = open_tab("/")
  tab.click("Scandinavia")
  expect tab.texts(css("#clip-reykjavik .outcome")) == ["52 s cleared at 0:00–0:52."]
  add_country(tab, "Iceland", typed: "ice")
  expect tab.count(css(".group-near_miss #clip-reykjavik")) == 1
}

test "typing Den and Enter adds Denmark, and never Sweden" {
  tab = open_tab("/?in=FI&on=streaming")
  for typed in ["Den", "den"] {
    tab.type("Add a country", typed)
    tab.press("enter")
    expect address.read(tab.address()).countries == [:denmark, :finland]
  }

  expect tab.count(css(".group-if_muted #clip-helsinki")) == 1
  tab.type("Add a country", "i")
  expect tab.texts(role(:option)) == ["Iceland", "Ireland"]
  tab.type("Add a country", "n")
  expect tab.texts(role(:option)) == ["Norway"]
  tab.type("Add a country", "land")
  expect tab.count(role(:option)) == 0
}

// Some letters of a country's name, which are often its first.
data Typing { country: Country, from: u8?, size: u8, is_upper: Bool }

fn Typing.text(self) -> Text {
  name = if @is_upper { @country.label.upper_ascii() } else { @country.label.lower_ascii() }
  rest = name[Int(@from else 0) % name.size..]
  rest[..1 + Int(@size) % rest.size].utf8_lossy()
}

test "typing offers just the countries that begin that way, and Enter adds the first" (
  is_agreement: Bool,
  typings: [Typing; 2],
) {
  tab = open_tab("/?in=NO&page=saimaa")
  if is_agreement { tab.click("Record an agreement") }
  form = if is_agreement { "dialog" } else { "aside" }
  var chosen: List<Text> = ["Norway"]
  for typed in typings.map(it => it.text()) {
    offered = Country.all
      .map(it => Text(it.label))
      .filter(
        name => not chosen.has(name) and name.first_bytes(typed.size).equals_no_case_ascii(typed)
      )
    tab.type(css("{form} [role=combobox]"), typed)
    expect tab.texts(role(:option)) == offered
    tab.press("enter")
    if offered.first() is some(name) { chosen.push(name) }
    chips = tab.texts(css("{form} .chip")).map(it => Text(it.replace("×", "").trim()))
    expect Set.of(chips) == Set.of(chosen)
  }
}

test "ending the day before a gap clears a clip, and ending on it doesn't" {
  tab = open_tab("/")
  tab.type("Last day", "2027-08-31")
  expect tab.count(css(".group-ready #clip-copenhagen")) == 1
  tab.type("Last day", "2027-09-01")
  expect tab.count(css(".group-near_miss #clip-copenhagen")) == 1
  tab.click("1 month")
  expect tab.value("Last day") == "2027-03-31"
}

test "each preset asks for all that its name says" {
  tab = open_tab("/?on=tv")
  tab.click("Scandinavia")
  tab.click("5 years")
  expect tab.texts(css(".purpose"))
    == ["For television in Norway, Sweden and Denmark from 1 Mar 2027 to 29 Feb 2032."]
  tab.click("All Nordic")
  tab.click("1 year")
  expect tab.texts(css(".purpose")) == [
    "For television in Norway, Sweden, Denmark, Finland, Iceland, Faroe Islands and Greenland "
      + "from 1 Mar 2027 to 29 Feb 2028.",
  ]
}

test "one more second drops a clip that had exactly twenty" {
  tab = open_tab("/")
  tab.type("Seconds in one piece", "21")
  expect tab.texts(css("h1")) == ["2 of 12 clips have 21 seconds you can air"]
}

test "an outlet's own dates outlast a reload, and can be given up" {
  tab = open_tab("/?in=NO")
  tab.click("Own dates for television")
  tab.type("Last day of television", "2027-03-01")
  tab.type("Footage of", "a&b=c #ø+")
  tab.reload()
  expect tab.value("Footage of") == "a&b=c #ø+"
  year = "in Norway from 1 Mar 2027 to 29 Feb 2028."
  expect tab.texts(css(".purpose"))
    == ["For television in Norway on 1 Mar 2027; and for streaming {year}"]
  tab.click("Own dates for television")
  expect tab.texts(css(".purpose")) == ["For television and streaming {year}"]
}

test "with no outlet nothing is cleared, until one is ticked again" {
  tab = open_tab("/")
  tab.click("Television")
  tab.click("Streaming")
  expect tab.texts(css("h1")) == ["Choose at least one outlet."] and tab.count(css(".result")) == 0
  tab.click("Television")
  expect tab.texts(css("h1")) == ["6 of 12 clips have 20 seconds you can air"]
}

test "a blank or mistaken field gets advice in place of results" {
  tab = open_tab("/")
  tab.type("First day", "2029-01-01")
  expect tab.texts(css("h1")) == ["The last day can’t come before the first."]
  tab.type("First day", "")
  expect tab.texts(css("h1")) == ["Give both a first day and a last day."]
  expect tab.is_disabled("1 year")
  tab.type("Seconds in one piece", "2.5")
  expect tab.texts(css("h1")) == ["Say how many whole seconds you need, from 1 up."]
}

test "a damaged link clears nothing" {
  expect open_tab("/?in=XX").texts(css("h1")) == ["Choose at least one country."]
  expect open_tab("/?on=tv_2027-02-30_x").texts(css("h1"))
    == ["Give both a first day and a last day."]
}

test "a list of countries that's only partly readable clears nothing" {
  tab = open_tab("/?in={each("NO.XX", "XX.NO", "NO.is", "NO.", "NO&in=IS")}")
  expect tab.texts(css("h1")) == ["Choose at least one country."] and tab.count(css(".result")) == 0
  tab.click("Scandinavia")
  expect tab.count(css(".result")) == 12
}

test "a list of outlets that's only partly readable clears nothing" {
  outlets = each("tv.radio", "tv.stream", "tv.", "tv_2027-03-01_2027-03-01.tv", "tv&on=streaming")
  tab = open_tab("/?on={outlets}")
  expect tab.texts(css("h1")) == ["Choose at least one outlet."] and tab.count(css(".result")) == 0
  tab.click("Television")
  expect tab.count(css(".result")) == 12
}

test "a link that was cut off, or escaped by a mail program, clears nothing" {
  sent = "/?q=harbor&s=20&in=NO.IS&on=tv_2027-03-05_2027-03-05.cinema&dates=2030-01-01_2030-12-31"
  tab = open_tab(
    each(Text(sent.cut_text(".IS").0), Text(sent.cut_text(".cinema").0), sent.replace("&", "&amp;"))
  )
  expect tab.count(css(".result")) == 0
  tab.visit(sent)
  expect tab.count(css(".result")) == 12
}

test "a link that leaves the search unfinished is blamed, and an edit in the form isn't" {
  tab = open_tab(each("/?in=NO.XX", "/?q=harbor&s=20&in=NO"))
  expect tab.has_text(css("main"), "It may have been cut off or damaged")
  tab.type("Seconds in one piece", "0")
  expect not tab.has_text(css("main"), "It may have been cut off or damaged")
}

test "words that match nothing lead back to the whole archive" {
  tab = open_tab("/")
  tab.type("Footage of", "camels")
  expect tab.texts(css("h1")) == ["No clips match those words"]
  tab.click("Search the whole archive")
  expect tab.texts(css("h1")) == ["6 of 18 clips have 20 seconds you can air"]
}

test "typing new words while a clip is open shows their results" {
  tab = open_tab("/")
  tab.click("Morning at the old wharf")
  tab.type("Footage of", "fjord")
  expect tab.texts(css("h1")) == ["1 of 2 clips has 20 seconds you can air"]
  expect tab.is_focused("Footage of")
}

test "a date that's half erased clears nothing, and can be typed again key by key" {
  tab = open_tab("/")

  // Measuring moves the test to Chromium, whose date fields have parts.
  _ = tab.bounding_box("Last day")
  tab.focus("Last day")
  tab.press("backspace")
  expect tab.texts(css("h1")) == ["Give both a first day and a last day."]
  for digit in "08082027".chars { tab.press("{digit}") }
  expect tab.value("Last day") == "2027-08-08"
  expect tab.texts(css("h1")) == ["5 of 12 clips have 20 seconds you can air"]
}

test "a short year leaves the search unfinished, even in dates that no outlet goes by" {
  query = each(
    "dates=0027-03-01_2028-02-29",
    "dates=2027-03-01_0028-02-29",
    "dates=1899-12-31_",
    "on=tv.streaming_0027-03-01_2028-02-29",
    "on=tv_2027-03-01_2028-02-29&dates=0027-03-01_2028-02-29",
  )
  tab = open_tab("/?{query}")
  expect tab.texts(css("h1")) == ["Give the year in full, from 1900 on."]
  expect tab.count(css(".result")) == 0
}

test "a short year gets its advice before a lack of outlets, and backward dates don't" {
  (first, advice) = each(
    ("0027-03-01", "Give the year in full, from 1900 on."),
    ("2029-03-01", "Choose at least one outlet."),
  )
  expect open_tab("/?on=&dates={first}_2028-02-29").texts(css("h1")) == [advice]
}

test "the search's dates may be blank until an outlet goes by them" {
  tab = open_tab("/?on=tv_2027-03-01_2028-02-29&dates=_")
  expect tab.texts(css("h1")) == ["6 of 12 clips have 20 seconds you can air"]
  tab.click("Streaming")
  expect tab.texts(css("h1")) == ["Give both a first day and a last day."]
}

test "a year can be typed key by key, through the short years on the way" {
  tab = open_tab("/?dates=0027-03-01_2028-02-29")

  // Measuring moves the test to Chromium, whose date fields have parts.
  _ = tab.bounding_box("First day")
  tab.focus("First day")
  for _ in 0..2 { tab.press("right") }
  for digit in "2027".chars {
    expect tab.texts(css("h1")) == ["Give the year in full, from 1900 on."]
    tab.press("{digit}")
  }

  expect tab.value("First day") == "2027-03-01"
  expect tab.texts(css("h1")) == ["3 of 12 clips have 20 seconds you can air"]
}

type Offset = Int where 0 <= it <= 800

type Edit =
  | add_country(Country)
  | remove_country(Country)
  | toggle_outlet(Outlet)
  | toggle_own_dates(Outlet)
  | set_day(outlet: Outlet, is_first: Bool, offset: Offset)
  | reload

type Edits = List<Edit> where it.size <= 6

fn with_day(dates: Dates, is_first: Bool, date: Date) -> Dates {
  if is_first { Dates { ..dates, first: date } } else { Dates { ..dates, last: date } }
}

test "each edit changes its own part of the search, and the rest survives" (edits: Edits) {
  set_time_limit(120s)
  tab = open_tab(
    "/?q=skagen&s=20&in=NO.SE.DK.FI.IS&on=tv_2027-03-01_2028-02-29.streaming"
      + "&dates=2027-03-01_2028-02-29"
  )
  var countries = Set.of(search.example.countries), dates = search.example.dates
  var booked = Map<Outlet, Dates?>()
  booked[:tv] = dates
  booked[:streaming] = none
  for step in edits {
    match step {
      :add_country(country) => if not countries.has(country) {
        add_country(tab, country.label)
        countries.add(country)
      }
      :remove_country(country) => if countries.has(country) {
        tab.click("Remove: {country.label}")
        countries.swap_remove(country)
      }
      :toggle_outlet(outlet) => {
        tab.click(outlet.label)
        if booked.swap_remove(outlet) is none { booked[outlet] = none }
      }
      :toggle_own_dates(outlet) => if booked.get(outlet) is some(own) {
        tab.click("Own dates for {outlet.noun}")
        booked[outlet] = if own is none { dates } else { none }
      }
      :set_day(outlet, is_first, offset) => {
        date = Date.from_day_number(Date { year: 2027, month: 1, day: 1 }.day_number() + offset)
        label = if is_first { "First day" } else { "Last day" }
        if booked.get(outlet) is some(some(own)) {
          tab.type("{label} of {outlet.noun}", "{date}")
          booked[outlet] = with_day(own, is_first, date)
        } else {
          tab.type(label, "{date}")
          dates = with_day(dates, is_first, date)
        }
      }
      :reload => tab.reload()
    }

    asked = address.read(tab.address())
    expect (asked.words, asked.seconds, asked.dates) == ("skagen", "20", dates)
    expect Set.of(asked.countries) == countries
    expect Map.of(asked.bookings, it => (it.outlet, it.own_dates)) == booked
    for outlet in Outlet.all { expect tab.is_checked(outlet.label) == booked.has(outlet) }
  }
}

// A test can't read a button's color. The look marks a pressed one that's in a segmented group.
test "a term looks chosen just while the dates span it" {
  chosen = css(".segmented > [aria-pressed=true]")
  tab = open_tab("/")
  expect tab.texts(chosen) == ["1 year"]
  tab.type("Last day", "2028-02-28")
  expect tab.count(chosen) == 0
  for term in ["1 month", "6 months", "1 year", "5 years"] {
    tab.click(term)
    expect tab.texts(chosen) == [term]
  }

  tab.type("First day", "")
  expect tab.count(chosen) == 0
}
