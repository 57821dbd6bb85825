import test_tabs { BrowserTab, css, open_tab, wait }
import ./address
import ./helpers/searching { add_country }
import ./rules/search { Booking, Search }

with test_tabs

// What the notice says after its first sentence, or none if there's no notice.
fn notice(tab: BrowserTab) -> Text? {
  shown = tab.texts(css(".toast")).join(" ")
  Text((try shown.cut_text("The search has changed. ").1).cut_text("Keep my search").0.trim())
}

test "Back says that it dropped a country, which can be kept on the same screen and trim" {
  tab = open_tab("/?page=12_40_kept_gothenburg")
  tab.click("Add to cut list")
  tab.click("Cut list (1)")
  add_country(tab, "Germany")
  expect tab.has_text(css("main"), "0 of 1 cut cleared") and notice(tab) is none
  tab.back()
  expect tab.texts(css(".cut h2")) == ["Cleared to air"]
  expect notice(tab) == "Germany is no longer in it."
  tab.click("Keep my search")
  expect notice(tab) is none and tab.is_visible("Remove: Germany")
  expect tab.address()
    == "/?q=harbor&s=20&in=NO.SE.DK.FI.IS.DE&on=tv.streaming"
      + "&dates=2027-03-01_2028-02-29&page=12_40_kept_gothenburg"
  expect tab.texts(css(".extent, .cut h2")) == ["Your cut: 0:12–0:40, 28 seconds", "Not cleared"]
}

test "the notice outlasts a trim, and keeping the search keeps the new trim" {
  tab = open_tab("/?page=12_40_kept_gothenburg")
  tab.click("Cut list (0)")
  tab.click("Cinema")
  tab.back()
  tab.type("In", "14")
  expect notice(tab) == "Cinema is no longer in it."
  tab.click("Keep my search")
  expect tab.texts(css(".extent, .cut h2")) == ["Your cut: 0:14–0:40, 26 seconds", "Not cleared"]
  expect tab.address()
    == "/?q=harbor&s=20&in=NO.SE.DK.FI.IS&on=tv.streaming.cinema"
      + "&dates=2027-03-01_2028-02-29&page=14_40_kept_gothenburg"
}

test "Back is quiet about screens and words, and names the dates after a smaller search" {
  tab = open_tab("/")
  tab.click("Morning at the old wharf")
  tab.back()
  expect notice(tab) is none
  tab.click("Morning at the old wharf")
  tab.type("Footage of", "whale")
  tab.back()
  expect notice(tab) is none
  tab.click("All results")
  tab.click("End by 28 Feb 2028")
  expect notice(tab) is none
  tab.back()
  wait(1h)
  expect notice(tab)
    == "The dates are now 1 Mar 2027 to 29 Feb 2028, and were 1 Mar 2027 to 28 Feb 2028."
  before = tab.address()
  tab.click("Dismiss")
  expect notice(tab) is none and tab.address() == before and tab.value("Last day") == "2028-02-29"
}

test "keeping the search leaves a suggested cut where it is, and the words as they now are" {
  tab = open_tab("/?page=bergen&on=tv")
  tab.type("Footage of", "whale")
  tab.click("Streaming")
  tab.back()
  expect notice(tab) == "Streaming is no longer in it."
  tab.click("Keep my search")
  expect tab.texts(css(".extent, .cut h2")) == ["Your cut: 0:00–0:46, 46 seconds", "Not cleared"]
  expect tab.value("Footage of") == "harbor"
}

test "a change to or from an unfinished search is named too" {
  (whole, open) = (search.example, Dates { ..search.example.dates, last: none })
  night = Booking { outlet: :tv, own_dates: Dates { first: open.first, last: open.first } }
  unfinished = Search { ..whole, seconds: "", countries: [] }.with_booking(Booking {
    outlet: :tv,
    own_dates: open,
  })

  expect differences(whole.with_booking(night), unfinished) == [
    "The seconds are now blank, and were 20.",
    "Norway, Sweden, Denmark, Finland and Iceland are no longer in it.",
    "Television’s own dates are now 1 Mar 2027 to blank, and were 1 Mar 2027 to 1 Mar 2027.",
  ]
}

// Chromium puts a few pages aside to be woken, and has to load the older ones again.
test "a pasted link brings no notice, but Back and Forward between such links do" {
  set_time_limit(120s)
  tab = open_tab("/?s=1&page=cuts")
  for seconds in 2..=9 {
    tab.visit("/?s={seconds}&page=cuts")
    expect notice(tab) is none
  }

  for seconds in reverse 1..=8 {
    tab.back()
    expect notice(tab) == "The seconds are now {seconds}, and were {seconds + 1}."
  }

  tab.forward()
  expect notice(tab) == "The seconds are now 2, and were 1."
  tab.click("Keep my search")
  expect tab.value("Seconds in one piece") == "1" and notice(tab) is none
}

test "the notice is for its own tab, and comes even if nothing can be saved" {
  (tab, other) = (open_tab("/?page=cuts"), open_tab("/?page=cuts&in=NO"))
  tab.set_storage_full(each(false, true))
  tab.click("Agreements (0)")
  add_country(tab, "Germany")
  other.click("Cinema")
  tab.back()
  expect tab.count(css(".toast")) == 1 and notice(tab) == "Germany is no longer in it."
  expect notice(other) is none
  tab.forward()
  expect notice(tab) == "Germany is now in it."
  tab.click("Dismiss")
  expect notice(tab) is none
}

test "a long notice is all in view on a phone, however far down Back lands" {
  set_time_limit(120s)
  tab = open_tab("/?on=tv_2027-03-05_2027-03-05.streaming")
  tab.click("Last light on the breakwater")
  tab.click("Scandinavia")
  tab.click("5 years")
  for change in [Edit.country, :outlet, :seconds, :own_dates] { make(tab, change, 0) }
  tab.resize(390, 700)
  tab.back()
  expect tab.bounding_box(css(".masthead")).y < -700.0
  expect notice(tab)
    == "The seconds are now 20, and were 1. "
      + "Germany and Cinema are no longer in it. Finland and Iceland are now in it. "
      + "The dates are now 1 Mar 2027 to 29 Feb 2028, and were 1 Mar 2027 to 29 Feb 2032. "
      + "Television now has its own dates, 5 Mar 2027 to 5 Mar 2027."
  for box in tab.bounding_boxes(css(".toast, .toast button")) {
    expect box.x >= 0.0 and box.x + box.width <= 390.0
    expect box.y >= 0.0 and box.y + box.height <= 700.0
  }
}

type Edit = country | outlet | seconds | last_day | own_dates | words
type Step = change(Edit) | other_screen | reload | back | forward | keep | dismiss
type Steps = List<Step> where it.size <= 6

// Each edit changes its part of the search, whatever that was.
fn make(tab: BrowserTab, change: Edit, turn: Int) {
  match change {
    :country => if tab.is_visible("Remove: Germany") {
      tab.click("Remove: Germany")
    } else {
      add_country(tab, "Germany")
    }
    :outlet => tab.click("Cinema")
    :seconds => tab.type("Seconds in one piece", "{turn + 1}")
    :last_day => tab.type("Last day", "{2030 + turn}-01-01")
    :own_dates => tab.click("Own dates for television")
    :words => tab.type("Footage of", "skagen{" ".repeat(turn + 1)}")
  }
}

// A word that the notice needs for each part that differs, and may not have for any other.
fn parts(a: Search, b: Search) -> List<(Text, Bool)> {
  own = [a, b].map(it => it.booking(:tv)?.own_dates)
  [
    ("seconds", a.seconds != b.seconds),
    ("germany", a.countries.has(:germany) != b.countries.has(:germany)),
    ("cinema", a.booking(:cinema) != b.booking(:cinema)),
    ("the dates", a.dates != b.dates),
    ("television", own[0] != own[1]),
  ]
}

// The model goes by the addresses alone. `place` and `last` are positions in the tab's history.
test "whatever Back or Forward changes is named, until it's kept, dismissed or changed again" (
  first: Edit,
  drawn: Steps,
) {
  set_time_limit(120s)
  tab = open_tab("/?q=skagen&s=20&in=NO&on=tv&dates=2027-03-01_2028-02-29")
  var place = 0, last = 0, had: Search? = none
  opening: List<Step> = [:other_screen, :change(first), :back]
  for turn, step in opening + drawn {
    from = tab.address()
    (before, page) = (address.read(from), from.cut_text("page=").1 else "")
    var is_new_entry = false
    match step {
      :change(change) => {
        make(tab, change, turn)
        is_new_entry = change == :words and page != ""
      }
      :other_screen => {
        tab.click(if page == "cuts" { "Agreements (0)" } else { "Cut list (0)" })
        is_new_entry = true
      }
      :reload => tab.reload()
      :back => if place > 0 {
        tab.back()
        place -= 1
      }
      :forward => if place < last {
        tab.forward()
        place += 1
      }
      :keep => if had is some(kept) {
        tab.click("Keep my search")
        expect tab.address() == "{address.link(Search { ..kept, words: before.words }, page)}"
      }
      :dismiss => if had is not none {
        tab.click("Dismiss")
        expect tab.address() == from
        had = none
      }
    }

    if is_new_entry { (place, last) = (place + 1, place + 1) }
    after = address.read(tab.address())
    if parts(before, after).any(it => it.1) {
      had = if step is :back | :forward { before } else { none }
    }

    expect (notice(tab) is none) == (had is none)
    said = (notice(tab) else "").lower_ascii()
    for (word, differs) in parts(had else after, after) {
      expect (word, said.contains(word)) == (word, differs)
    }
  }
}
