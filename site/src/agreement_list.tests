import test_tabs { BrowserTab, css, open_tab }
import ./helpers/recording { buy_one_day, open_form, save }
import ./helpers/tables { table_rows }

with test_tabs

const notice = "Your recorded agreements couldn’t be read"
const cp_900 = "CP-900 on Canal tracking shot"

fn saved_text(tab: BrowserTab) -> Text { tab.stored(:unsent, "agreements") else "nothing" }

// A test can't kill the browser, so this looks in the one area that outlasts a kill.
test "an agreement is saved where a crash can't take it" {
  tab = open_tab("/")
  buy_one_day(tab)
  expect saved_text(tab)
    == `{"entries":[{"serial":0,"clip_id":"copenhagen","material":"Canal tracking shot",`
      + `"recorded":{"terms":{"reference":"CP-900","licensor":"Signe Vestergård",`
      + `"countries":["norway","sweden","denmark","finland","iceland"],"outlets":["streaming"],`
      + `"term":{"first":21062,"last":21062}},"span":{"from":0,"to":20},"is_signed":true}}],`
      + `"next_serial":1}`
}

test "damage is reported on every screen, and nothing counts until one is recorded afresh" {
  set_time_limit(120s)
  tab = open_tab("/")
  buy_one_day(tab)
  tab.click("Add to cut list")
  cuts = tab.stored(:unsent, "cuts")
  expect not tab.is_visible(notice)
  tab.store(:unsent, "agreements", "not a list")
  expect tab.is_visible(notice) and tab.texts(css(".cut h2")) == ["Not cleared"]
  for query in ["page=copenhagen", "page=agreements", "in=", "page=cuts"] {
    tab.visit("/?{query}")
    tab.reload()
    expect tab.is_visible(notice)
  }

  expect tab.texts(css(".status")) == ["Blocked by Canal tracking shot"]
  tab.click("All results")
  expect tab.is_visible(notice)
  expect tab.texts(css("h1")) == ["3 of 12 clips have 20 seconds you can air"]

  tab.click("The painted docks")
  open_form(tab, "Sun Fish mural")
  expect tab.texts(css("dialog .alert")) == ["{notice}. Saving this one will replace them all."]
  save(tab, "AA 900", is_signed: false)
  expect saved_text(tab) == "not a list"
  save(tab, "AA-900")
  expect not tab.is_visible(notice) and tab.is_visible("Agreements (1)")
  expect tab.stored(:unsent, "cuts") == cuts
}

test "if any part of what's saved is damaged, none of it counts" {
  set_time_limit(120s)
  tab = open_tab("/?page=aarhus&in=NO")
  open_form(tab, "Sun Fish mural")
  save(tab, "AA-900")
  buy_one_day(tab)
  whole = saved_text(tab)
  tab.click("All results")
  for damaged in [
    Text(whole.first_bytes(whole.size - 1)),
    whole.replace("entries", "entriez"),
    whole.replace("AA-900", ""),
    whole.replace("AA-900", "AA 900"),
    whole.replace(`["norway"]`, "[]"),
    whole.replace(`["norway"]`, `["narnia"]`),
    whole.replace(`"from":12`, `"from":20`),
    whole.replace(`"from":12`, `"start":12`),
    whole.replace("true", "null"),
    Text(`{"entries":null,"next_serial":2}`),
    Text("\{}"),
    Text("[]"),
    Text(""),
  ] {
    tab.store(:unsent, "agreements", whole)
    expect tab.texts(css("h1")) == ["4 of 12 clips have 20 seconds you can air"]
    tab.store(:unsent, "agreements", damaged)
    expect tab.is_visible(notice) and tab.is_visible("Agreements (0)")
    expect tab.texts(css("h1")) == ["3 of 12 clips have 20 seconds you can air"]
  }
}

// A tab that was frozen hasn't heard of the damage, and still offers its buttons.
test "removing, editing and Undo leave a damaged register alone" {
  set_time_limit(120s)
  button = each("Undo", "Save", "Remove {cp_900}")
  is_heard = button != "Remove {cp_900}" and each(true, false)
  tab = open_tab("/")
  buy_one_day(tab)
  tab.click("Agreements (1)")
  if button == "Undo" { tab.click("Remove {cp_900}") }
  if button == "Save" { tab.click("Edit {cp_900}") }
  tab.store(:unsent, "agreements", "not a list", is_heard: is_heard)
  tab.click(button)
  expect saved_text(tab) == "not a list" and tab.is_visible(notice)
}

test "a frozen tab keeps what was recorded while it slept" {
  tab = open_tab("/")
  buy_one_day(tab)
  tab.type("Out", "21")
  tab.click("Record an agreement")
  tab.store(:unsent, "agreements", saved_text(tab).replace("CP-900", "CP-901"), is_heard: false)
  save(tab, "CP-901", is_signed: false)
  expect tab.has_text(css("#refusal"), "already has")
  save(tab, "CP-902")
  expect saved_text(tab).contains("CP-901") and tab.is_visible("Agreements (2)")
}

test "one whose clip or material is gone is listed, clears nothing, and can only be removed" {
  (before, after, shown) = each(
    ("aarhus", "narvik", "Sun Fish mural narvik"),
    ("Sun Fish", "Moon Fish", "Moon Fish mural The painted docks"),
  )
  tab = open_tab("/?page=aarhus")
  open_form(tab, "Sun Fish mural")
  save(tab, "AA-900")
  tab.store(:unsent, "agreements", saved_text(tab).replace(before, after))
  tab.click("All results")
  expect tab.count(css(".group-near_miss #clip-aarhus")) == 1 and not tab.is_visible(notice)
  tab.click("Agreements (1)")
  expect table_rows(tab, ["Material"]) == [shown]
  expect tab.texts(css(".status")) == ["No longer in the archive"]
  expect tab.count(css("tbody a, tbody button")) == 1
  tab.click(css("tbody button"))
  expect tab.is_visible("Agreements (0)")
  tab.click("Undo")
  expect tab.texts(css(".status")) == ["No longer in the archive"]
}
