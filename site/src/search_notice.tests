import test_tabs { BrowserTab, css, open_tab, role, wait }
import ./address
import ./rules/search { Search }

with test_tabs

// What the notice says after its first sentence, or none if there's no notice.
fn notice(tab: BrowserTab) -> Text? {
  shown = tab.texts(css(".toast")).join(" ")
  Text((try shown.cut_text("The search has changed. ").1).cut_text("Keep my search").0.trim())
}

fn add_country(tab: BrowserTab, name: Str) {
  tab.type("Add a country", name)
  tab.click(role(:option, name))
}

test "Back says that it dropped a country, which can be kept on the same screen and trim" {
  tab = open_tab("/?page=12_40_kept_gothenburg")
  tab.click("Add to cut list")
  tab.click("Cut list (1)")
  add_country(tab, "Germany")
  expect tab.has_text(css("main"), "0 of 1 cut cleared") and notice(tab) is none
  tab.back()
  expect tab.texts(css(".cut h2")) == ["Cleared to air"]
  expect notice(tab) == "Germany is no longer in it."
  tab.click("Keep my search")
  expect notice(tab) is none and tab.is_visible("Remove: Germany")
  expect tab.address()
    == "/?q=harbor&s=20&in=NO.SE.DK.FI.IS.DE&on=tv.streaming"
      + "&dates=2027-03-01_2028-02-29&page=12_40_kept_gothenburg"
  expect tab.texts(css(".extent, .cut h2")) == ["Your cut: 0:12–0:40, 28 seconds", "Not cleared"]
}

test "Back is quiet about screens and words, and names the dates after a smaller search" {
  tab = open_tab("/")
  tab.click("Morning at the old wharf")
  tab.back()
  expect notice(tab) is none
  tab.click("Morning at the old wharf")
  tab.type("Footage of", "whale")
  tab.back()
  expect notice(tab) is none
  tab.click("All results")
  tab.click("End by 28 Feb 2028")
  expect notice(tab) is none
  tab.back()
  wait(1h)
  expect notice(tab)
    == "The dates are now 1 Mar 2027 to 29 Feb 2028, and were 1 Mar 2027 to 28 Feb 2028."
  before = tab.address()
  tab.click("Dismiss")
  expect notice(tab) is none and tab.address() == before and tab.value("Last day") == "2028-02-29"
}

type Edit = country | outlet | seconds | last_day | own_dates | words
type Step = change(Edit) | other_screen | pasted_link | reload | back | forward | keep | dismiss
type Steps = List<Step> where it.size <= 6

// Each edit changes its part of the search, whatever that was.
fn make(tab: BrowserTab, change: Edit, turn: Int) {
  match change {
    :country => if tab.is_visible("Remove: Germany") {
      tab.click("Remove: Germany")
    } else {
      add_country(tab, "Germany")
    }
    :outlet => tab.click("Cinema")
    :seconds => tab.type("Seconds in one piece", "{turn + 1}")
    :last_day => tab.type("Last day", "{2030 + turn}-01-01")
    :own_dates => tab.click("Own dates for television")
    :words => tab.type("Footage of", "skagen{" ".repeat(turn + 1)}")
  }
}

// A word that the notice needs for each part that differs, and may not have for any other.
fn parts(a: Search, b: Search) -> List<(Text, Bool)> {
  own = [a, b].map(it => it.booking(:tv)?.own_dates)
  [
    ("seconds", a.seconds != b.seconds),
    ("germany", a.countries.has(:germany) != b.countries.has(:germany)),
    ("iceland", a.countries.has(:iceland) != b.countries.has(:iceland)),
    ("cinema", a.booking(:cinema) != b.booking(:cinema)),
    ("the dates", a.dates != b.dates),
    ("television", own[0] != own[1]),
  ]
}

// The model goes by the addresses alone. `place` and `last` are positions in the tab's history.
test "whatever Back or Forward changes is named, until it's kept, dismissed or changed again" (
  first: Edit,
  drawn: Steps,
) {
  set_time_limit(120s)
  start = "/?q=skagen&s=20&in=NO&on=tv&dates=2027-03-01_2028-02-29"
  tab = open_tab(start)
  var place = 0, last = 0, had: Search? = none
  opening: List<Step> = [:other_screen, :change(first), :back]
  for turn, step in opening + drawn {
    from = tab.address()
    (before, page) = (address.read(from), from.cut_text("page=").1 else "")
    var is_new_entry = false
    match step {
      :change(change) => {
        make(tab, change, turn)
        is_new_entry = change == :words and page != ""
      }
      :other_screen => {
        tab.click(if page == "cuts" { "Agreements (0)" } else { "Cut list (0)" })
        is_new_entry = true
      }
      :pasted_link => {
        tab.visit(start.replace("in=NO", "in=NO.IS").replace("s=20", "s={turn + 50}"))
        is_new_entry = true
      }
      :reload => tab.reload()
      :back => if place > 0 {
        tab.back()
        place -= 1
      }
      :forward => if place < last {
        tab.forward()
        place += 1
      }
      :keep => if had is some(kept) {
        tab.click("Keep my search")
        expect tab.address() == "{address.link(Search { ..kept, words: before.words }, page)}"
      }
      :dismiss => if had is not none {
        tab.click("Dismiss")
        expect tab.address() == from
        had = none
      }
    }

    if is_new_entry { (place, last) = (place + 1, place + 1) }
    after = address.read(tab.address())
    if parts(before, after).any(it => it.1) {
      had = if step is :back | :forward { before } else { none }
    }

    expect (notice(tab) is none) == (had is none)
    said = (notice(tab) else "").lower_ascii()
    for (word, differs) in parts(had else after, after) {
      expect (word, said.contains(word)) == (word, differs)
    }
  }
}
