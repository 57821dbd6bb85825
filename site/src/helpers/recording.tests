// Steps that the tests of recorded agreements share.
import test_tabs { BrowserTab, css }

pub fn open_form(tab: BrowserTab, material: Str) {
  tab.click(css("[role=tab]", text: material))
  tab.click("Record an agreement")
}

// Fills in the fields that are given, and leaves the rest as the form started.
pub fn save(tab: BrowserTab, reference: Str, entries: [(Str, Str)] = [], is_signed: Bool = true) {
  tab.type("Reference", reference)
  tab.type("Licensor", "Signe Vestergård")
  for (label, text) in entries { tab.type(label, text) }
  if is_signed { tab.click("Signed") }
  tab.click("Save")
}

// Gives the form's span, days, outlets and countries, and whether it's signed.
pub fn form_terms(tab: BrowserTab) -> Text {
  outlets = ["Television", "Streaming", "Social media", "Cinema"].filter(it => tab.is_checked(it))
  [
    "{tab.value("From")}–{tab.value("To")}",
    "{tab.value("First day")} {tab.value("Last day")}",
    outlets.join(" "),
    tab.texts(css("dialog .chip")).map(it => Text(it.replace("×", "").trim())).join(" "),
    if tab.is_checked("Signed") { "signed" } else { "unsigned" },
  ].join("|")
}

pub fn letter_seconds(tab: BrowserTab) -> Text {
  tab.click("Draft a request")
  letter = tab.texts(css(".letter"))[0]
  tab.click("Close")
  (letter.cut_text("which is at ").1 else "").cut_text(" in our archive").0
}

// Records CP-900, which closes Copenhagen's one-day gap.
pub fn buy_one_day(tab: BrowserTab, is_signed: Bool = true) {
  tab.visit("/?page=copenhagen")
  tab.click("Record an agreement")
  save(tab, "CP-900", is_signed: is_signed)
}
