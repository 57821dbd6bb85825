// Steps for changing the search and reading its results.
import test_tabs { BrowserTab, css, role }

// Types the name, or else `typed`, and picks the country from those offered.
pub fn add_country(tab: BrowserTab, name: Str, typed: Str? = none) {
  tab.type("Add a country", typed else name)
  tab.click(role(:option, name))
}

// A card's verdict, and then its blockers.
pub fn card(tab: BrowserTab, clip_id: Str) -> List<Text> {
  tab.texts(css("#clip-{clip_id} .outcome, #clip-{clip_id} .blockers li"))
}
