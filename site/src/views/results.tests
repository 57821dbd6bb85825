import test_tabs { css, open_tab }
import ../archive/archive
import ../rules/samples

with test_tabs

test "the page opens on the brief's search, with the longest stretches first" {
  tab = open_tab("/")
  expect tab.texts(css("h1")) == ["3 of 12 clips have 20 seconds you can air"]
  expect tab.texts(css(".group h2"))
    == ["Ready to air 3", "Ready if muted 2", "Near misses 5", "Out of reach 2"]
  expect tab.texts(css(".jumps a")) == tab.texts(css(".group h2"))
  expect tab.texts(css(".group-ready .outcome")) == [
    "32 s cleared at 0:14–0:46. Muting makes it 46 s.",
    "28 s cleared at 0:12–0:40. Muting makes it 40 s.",
    "20 s cleared at 0:00–0:20.",
  ]
}

test "a clip that needs muting says what that frees, and which sound is to blame" {
  tab = open_tab("/")
  expect tab.texts(css("#clip-helsinki .outcome"))
    == ["50 s if muted at 0:00–0:50, against 9 s with sound."]
  expect tab.texts(css(".group-if_muted .blockers li")) == [
    "Pack Ice Suite (music). Not cleared for streaming in Norway, Denmark and Iceland "
      + "from 1 Mar 2027 to 29 Feb 2028.",
    "Unnamed announcer (voice off camera). No permission is on record.",
  ]
}

test "each near miss names the permission that blocks it" {
  expect open_tab("/").texts(css(".group-near_miss .blockers li")) == [
    "Canal tracking shot (footage). One day short: streaming in all 5 countries on 1 Sep 2027.",
    "Chase boat camera (footage). One day short: television and streaming in all 5 countries "
      + "on 29 Feb 2028.",
    "Long lens on the swell (footage). Not cleared for television and streaming in Iceland "
      + "from 1 Mar 2027 to 29 Feb 2028.",
    "Street fiddler (performance on camera). No permission is on record.",
    "Sun Fish mural (artwork in shot). Not cleared for streaming in all 5 countries "
      + "from 1 Mar 2027 to 31 May 2027.",
  ]
}

test "a strip accounts for every second, and brackets the stretch" {
  tab = open_tab("/")
  expect tab.texts(css("#clip-bergen .segment")) == [
    "Cleared if muted 0:00–0:14",
    "Cleared 0:14–0:46",
    "Not cleared 0:46–0:54",
    "Cleared 0:54–1:04",
  ]
  whole = tab.bounding_box(css("#clip-bergen .strip"))
  bracket = tab.bounding_box(css("#clip-bergen .bracket"))
  expect (64.0 * (bracket.x - whole.x) / whole.width).round() == 14.0
  expect (64.0 * bracket.width / whole.width).round() == 32.0
}

test "a still shows only what's in the stretch that its card is about" {
  tab = open_tab("/")
  expect tab.count(css("#clip-oslo .performer")) == 1
  expect tab.count(css("#clip-bergen .performer")) == 0
  expect tab.texts(css("#clip-bergen .length")) == ["1:04"]
}

test "each miss says how far off it is" {
  expect open_tab("/").texts(css(".group-near_miss .outcome, .group-far_off .outcome")) == [
    "1 permission away at 0:00–0:20. No second is cleared yet.",
    "1 permission away at 0:00–0:20. The longest cleared stretch is 14 s.",
    "1 permission away at 0:00–0:20. The longest cleared stretch is 11 s.",
    "1 permission away at 0:00–0:20. The longest cleared stretch is 12 s.",
    "1 permission away if muted at 0:00–0:20. With sound it’s 2 away at 0:00–0:20: Sun Fish mural "
      + "and Concrete Summer. The longest cleared stretch is 6 s. Muting makes it 13 s.",
    "3 permissions away if muted at 0:00–0:20. With sound it’s 4 away at 0:00–0:20: "
      + "Festival’s own feed, Stage backdrop, The band Blåtime and No Sun Till January. "
      + "No second is cleared yet.",
    "Too short. It doesn’t have 20 s of logged footage in one piece.",
  ]
}

test "a group's link scrolls to it, and keeps the search" {
  tab = open_tab("/?s=19")
  tab.click(css(".jumps .group-near_miss"))
  expect tab.bounding_box(css("#group-near_miss")).y.abs() < 100.0
  expect tab.value("Seconds in one piece") == "19"
}

test "a clip that two permissions would clear muted is a near miss" {
  tab = open_tab("/?in=NO.SE.DK")
  near = tab.texts(css(".group-near_miss h3"))
  expect near.size == 5 and near[4] == "Polar night concert on the quay"
  expect tab.texts(css("#clip-tromso .outcome"))[0]
    .starts_with("2 permissions away if muted at 0:00–0:20.")
  expect tab.texts(css("#clip-tromso .blockers b")) == ["Stage backdrop", "The band Blåtime"]
  expect tab.texts(css(".group-far_off h3")) == ["Last light on the breakwater"]
}

const until_2040 = "/?in=NO&on=tv&dates=2027-03-01_2040-12-31"

test "misses with sound come before muted ones that need as many permissions" {
  tab = open_tab(until_2040)
  expect tab.texts(css(".group-near_miss .about header p")).map(it => Text(it.cut(',').0))
    == ["Reykjavík", "Copenhagen", "Ålesund", "Aarhus", "Gothenburg", "Stockholm", "Oslo"]
  for i, count in tab.texts(css(".group-near_miss .outcome strong")) {
    expect count == if i < 2 { "1 permission away" } else { "1 permission away if muted" }
  }

  expect tab.texts(css("#clip-alesund .blockers b")) == ["Weekly newsreel no. 6"]
}

test "a muted miss marks its muted window and opens there, though its sound would need another" {
  tab = open_tab(until_2040)
  expect tab.texts(css("#clip-gothenburg .outcome")) == [
    "1 permission away if muted at 0:00–0:20. With sound it’s 2 away at 0:12–0:32: Cranes at work "
      + "and Steel Lullaby. No second is cleared yet.",
  ]
  whole = tab.bounding_box(css("#clip-gothenburg .strip"))
  bracket = tab.bounding_box(css("#clip-gothenburg .bracket"))
  expect (48.0 * (bracket.x - whole.x) / whole.width).round() == 0.0
  expect (48.0 * bracket.width / whole.width).round() == 20.0
  tab.click("Night shift at the container port")
  expect tab.texts(css(".extent, .cut b")) == ["Your cut: 0:00–0:20, 20 seconds", "Cranes at work"]
  expect tab.is_checked("Mute the sound")
}

test "a miss that muting brings no nearer keeps its sound" {
  tab = open_tab("/?s=50")
  expect tab.texts(css("#clip-bergen .outcome")) == [
    "1 permission away at 0:14–1:04. The longest cleared stretch is 32 s. Muting makes it 46 s.",
  ]
  tab.click("Morning at the old wharf")
  expect tab.texts(css(".extent")) == ["Your cut: 0:14–1:04, 50 seconds"]
  expect not tab.is_checked("Mute the sound")
}

test "a lone clip that isn't ready is spoken of in the singular" {
  tab = open_tab("/")
  tab.type("Footage of", "tromso")
  expect tab.texts(css("h1")) == ["0 of 1 clip has 20 seconds you can air"]
}

test "the headline's noun and verb agree with none, one or several of each count" {
  (ready, missed, opening) = each(
    (0, 1, "0 of 1 clip has"),
    (1, 0, "1 of 1 clip has"),
    (0, 2, "0 of 2 clips have"),
    (1, 1, "1 of 2 clips has"),
    (2, 0, "2 of 2 clips have"),
    (2, 1, "2 of 3 clips have"),
  )
  clip = archive.all[0]
  findings = List.filled(ready, Finding { clip, verdict: :ready(samples.span(0, 20)) })
    + List.filled(missed, Finding { clip, verdict: :too_short })
  expect headline(findings, samples.request(20)) == "{opening} 20 seconds you can air"
}
