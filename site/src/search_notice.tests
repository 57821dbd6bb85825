import test_tabs { BrowserTab, css, open_tab, role, wait }
import ./address

with test_tabs

// What the notice says after its first sentence, or none if there's no notice.
fn notice(tab: BrowserTab) -> Text? {
  shown = tab.texts(css(".toast")).join(" ")
  Text((try shown.cut_text("The search has changed. ").1).cut_text("Keep my search").0.trim())
}

fn add_country(tab: BrowserTab, name: Str) {
  tab.type("Add a country", name)
  tab.click(role(:option, name))
}

test "Back says that it dropped a country, which can be kept on the same screen and trim" {
  tab = open_tab("/?page=12_40_kept_gothenburg")
  tab.click("Add to cut list")
  tab.click("Cut list (1)")
  add_country(tab, "Germany")
  expect tab.has_text(css("main"), "0 of 1 cut cleared") and notice(tab) is none
  tab.back()
  expect tab.texts(css(".cut h2")) == ["Cleared to air"]
  expect notice(tab) == "Germany is no longer in it."
  tab.click("Keep my search")
  expect notice(tab) is none and tab.is_visible("Remove: Germany")
  expect tab.address()
    == "/?q=harbor&s=20&in=NO.SE.DK.FI.IS.DE&on=tv.streaming"
      + "&dates=2027-03-01_2028-02-29&page=12_40_kept_gothenburg"
  expect tab.texts(css(".extent, .cut h2")) == ["Your cut: 0:12–0:40, 28 seconds", "Not cleared"]
}

test "Back is quiet about screens and words, and names the dates after a smaller search" {
  tab = open_tab("/")
  tab.click("Morning at the old wharf")
  tab.back()
  expect notice(tab) is none
  tab.click("Morning at the old wharf")
  tab.type("Footage of", "whale")
  tab.back()
  expect notice(tab) is none
  tab.click("All results")
  tab.click("End by 28 Feb 2028")
  expect notice(tab) is none
  tab.back()
  wait(1h)
  expect notice(tab)
    == "The dates are now 1 Mar 2027 to 29 Feb 2028, and were 1 Mar 2027 to 28 Feb 2028."
  before = tab.address()
  tab.click("Dismiss")
  expect notice(tab) is none and tab.address() == before and tab.value("Last day") == "2028-02-29"
}
