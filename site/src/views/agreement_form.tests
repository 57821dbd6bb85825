import test_tabs { css, open_tab }
import ../helpers/recording { form_terms, letter_seconds, open_form, save }
import ../helpers/searching { card }

with test_tabs

const five = "Norway Sweden Denmark Finland Iceland"

test "the form starts as the letter asks, and an unsigned agreement is only awaited" {
  tab = open_tab("/")
  tab.click("Sails in the canal at dusk")
  expect letter_seconds(tab) == "0:00–0:20"
  tab.click("Record an agreement")
  expect form_terms(tab) == "0:00–0:20|2027-09-01 2027-09-01|Streaming|{five}|unsigned"
  save(tab, "CP-900", is_signed: false)
  lacking = "One day short: streaming in all 5 countries on 1 Sep 2027. Awaiting signature: CP-900."
  expect tab.texts(css(".blockers li, .standing"))
    == ["Canal tracking shot (footage). {lacking}", "Footage. {lacking}"]
  expect tab.texts(css("#line-streaming-norway > span")) == ["CP-302", "CP-303", "1 day missing"]
  tab.click("All results")
  expect tab.texts(css("h1")) == ["3 of 12 clips have 20 seconds you can air"]
  expect card(tab, "copenhagen")[1] == "Canal tracking shot (footage). {lacking}"
}

test "the form starts with the first of several gaps, or blank if there's none" {
  tab = open_tab("/?page=copenhagen&in=NO&on=streaming.cinema")
  tab.click("Record an agreement")
  expect form_terms(tab) == "0:00–0:20|2027-09-01 2027-09-01|Streaming|Norway|unsigned"
  tab.click("Cancel")
  open_form(tab, "Café chatter")
  expect form_terms(tab) == "0:00–0:20| |||unsigned"
}

test "buying the picture leaves only the music in the way" {
  tab = open_tab("/?page=aarhus")
  open_form(tab, "Sun Fish mural")
  expect form_terms(tab) == "0:12–0:20|2027-03-01 2027-05-31|Streaming|{five}|unsigned"
  save(tab, "AA-900")
  expect tab.texts(css(".extent, .cut h2"))
    == ["Your cut: 0:00–0:20, 20 seconds", "Cleared to air, muted"]
  tab.click("All results")
  expect tab.texts(css(".group-if_muted #clip-aarhus .outcome, #clip-aarhus .blockers b"))
    == ["20 s if muted at 0:00–0:20, against 6 s with sound.", "Concrete Summer"]
  expect tab.texts(css(".group-near_miss h2")) == ["Near misses 4"]
}

test "one agreement spans material that's in two pieces" {
  tab = open_tab("/?page=alesund")
  tab.type("In", "10")
  tab.type("Out", "30")
  tab.click(css("[role=tab]", text: "Unnamed announcer"))
  expect letter_seconds(tab) == "0:10–0:18 and 0:26–0:30"
  tab.click("Record an agreement")
  expect form_terms(tab) == "0:10–0:30|2027-03-01 2028-02-29|Television Streaming|{five}|unsigned"
  save(tab, "AL-900")
  tab.click("All results")
  expect card(tab, "alesund") == ["20 s cleared at 0:10–0:30. Muting makes it 44 s."]
}

test "a refusal gives its reason, keeps the typing and saves nothing" {
  set_time_limit(120s)
  tab = open_tab("/?page=copenhagen")
  tab.click("Record an agreement")
  tab.type("Reference", "CP-900")
  tab.type("Licensor", "Signe Vestergård")
  refusal = each(
    Refusal.taken_reference,
    Refusal.spaced_reference,
    Refusal.no_licensor,
    Refusal.incomplete(:no_country),
    Refusal.incomplete(:no_outlet),
    Refusal.incomplete(:no_date),
    Refusal.incomplete(:backward_dates),
    Refusal.outside_clip,
  )
  match refusal {
    :taken_reference => tab.type("Reference", " cp-301 ")
    :spaced_reference => tab.type("Reference", "CP 900")
    :no_licensor => tab.type("Licensor", "   ")
    :incomplete(:no_country) => for country in five.split(' ') { tab.click("Remove: {country}") }
    :incomplete(:no_outlet) => tab.click("Streaming")
    :incomplete(:no_date) => tab.type("Last day", "")
    :incomplete(:backward_dates) => tab.type("First day", "2027-09-02")
    else => for (label, time) in [("From", "0:30"), ("To", "0:41")] { tab.type(label, time) }
  }

  typed = (tab.value("Reference"), tab.value("Licensor"), form_terms(tab))
  tab.click("Save")
  expect tab.texts(css("dialog [role=alert]")) == [refusal.reason()]
  expect tab.is_focused(css("#refusal"))
  expect (tab.value("Reference"), tab.value("Licensor"), form_terms(tab)) == typed
  expect tab.stored(:unsent, "agreements") is none
}

test "the form asks for an outlet, then for the year in full, and then for both days" {
  tab = open_tab("/?page=copenhagen")
  tab.click("Record an agreement")
  tab.click("Streaming")
  save(tab, "CP-900", [("First day", "0027-10-01"), ("Last day", "")], is_signed: false)
  expect tab.texts(css("#refusal")) == ["Choose at least one outlet."]
  tab.click("Streaming")
  tab.click("Save")
  expect tab.texts(css("#refusal")) == ["Give the year in full, from 1900 on."]
  tab.type("First day", "2027-09-01")
  tab.click("Save")
  expect tab.texts(css("#refusal")) == ["Give both a first day and a last day."]
}

test "a span between the material's two pieces is refused" {
  tab = open_tab("/?page=alesund")
  open_form(tab, "Unnamed announcer")
  save(tab, "AL-900", [("From", "0:18"), ("To", "0:26")])
  expect tab.texts(css("dialog [role=alert]")) == ["None of this material is in that span."]
  expect tab.stored(:unsent, "agreements") is none
}

test "another material's reference is accepted, and clears nothing for that material" {
  tab = open_tab("/?page=copenhagen")
  open_form(tab, "Café chatter")
  tab.click("All Nordic")
  tab.click("Streaming")
  expect tab.count(css("dialog [role=alert]")) == 0
  save(tab, "CP-301", [("First day", "2027-09-01"), ("Last day", "2027-09-01")])
  expect tab.count(css("dialog")) == 0 and tab.stored(:unsent, "agreements") is not none
  expect tab.texts(css(".cut h2, .cut b")) == ["Not cleared", "Canal tracking shot"]
}

test "a year before 1900 is refused, for an edit too, and 1900 itself counts" {
  set_time_limit(120s)
  advice = "Give the year in full, from 1900 on."
  tab = open_tab("/")
  tab.click("Trawlers run from the storm")
  tab.click("Record an agreement")
  tab.click("Signed")
  for first in ["0027-10-01", "1899-12-31"] {
    save(tab, "R1", [("First day", first)], is_signed: false)
    expect tab.texts(css("#refusal")) == [advice] and tab.value("Reference") == "R1"
    expect form_terms(tab) == "0:11–0:20|{first} 2028-02-29|Television Streaming|Iceland|signed"
    expect tab.stored(:unsent, "agreements") is none
  }

  save(tab, "R1", [("First day", "2027-10-01")], is_signed: false)
  expect tab.texts(css(".extent, .cut h2, .cut li")) == [
    "Your cut: 0:00–0:20, 20 seconds",
    "Not cleared",
    "Long lens on the swell (footage). Not cleared for television and streaming in Iceland "
      + "from 1 Mar 2027 to 30 Sep 2027.",
  ]

  saved = tab.stored(:unsent, "agreements")
  tab.click("Agreements (1)")
  tab.click("Edit R1 on Long lens on the swell")
  save(tab, "R1", [("Last day", "0028-02-29")], is_signed: false)
  expect tab.texts(css("#refusal")) == [advice] and tab.value("Last day") == "0028-02-29"
  expect tab.stored(:unsent, "agreements") == saved
  save(tab, "R1", [("First day", "1900-01-01"), ("Last day", "2028-02-29")], is_signed: false)
  tab.visit("/?page=0_20_kept_reykjavik")
  expect tab.texts(css(".cut h2")) == ["Cleared to air"]
}

test "typing Den and Enter adds Denmark to an agreement" {
  tab = open_tab("/?in=NO&page=saimaa")
  tab.click("Record an agreement")
  tab.type(css("dialog [role=combobox]"), "Den")
  tab.press("enter")
  expect form_terms(tab).ends_with("|Norway Denmark|unsigned")
}
