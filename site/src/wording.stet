// Puts seconds, days and missing permissions into words.
import time { Date, DayNumber }
import ./rules/clearance { Request }
import ./rules/clips { Clip, Layer, Recorded }
import ./rules/cuts { Cut }
import ./rules/days { Days }
import ./rules/rights { Agreement, Country, Outlet, Showing }
import ./rules/shortfalls
import ./rules/spans { Span }

pub fn timecode(second: Int) -> Text { "{second / 60}:{(second % 60).zero_pad(2)}" }

pub fn span(seconds: Span) -> Text { "{timecode(seconds.from)}–{timecode(seconds.to)}" }

pub fn times(list: [Span]) -> Text { series(list.map(span)) }

pub fn seconds(count: Int) -> Text { count.with_noun("second", "seconds") }

// A clip that has left the archive has only the name that its cut was saved with.
pub fn clip_name(source: Clip?, cut: Cut) -> Text { source?.title else cut.clip_id }

pub fn day(number: DayNumber) -> Text {
  date = Date.from_day_number(number)
  "{date.day} {time.month_names[date.month - 1].first_bytes(3)} {date.year.zero_pad(4)}"
}

pub fn period(run: Days) -> Text {
  if run.count() == 1 { return "on {day(run.first)}" }
  "from {day(run.first)} to {day(run.last)}"
}

pub fn signing(recorded: Recorded) -> Text {
  if recorded.is_signed { "Signed" } else { "Unsigned" }
}

pub const short_year_mark = "Check the year"

// Gives "a", "a and b" or "a, b and c".
pub fn series(items: [Text]) -> Text {
  if items.size <= 1 { return items.join("") }
  "{items[..items.size - 1].join(", ")} and {items[items.size - 1]}"
}

pub fn country_names(countries: [Country]) -> Text { series(countries.map(it => Text(it.label))) }

pub fn outlet_names(outlets: [Outlet]) -> Text { series(outlets.map(it => Text(it.noun))) }

// Each of these outlets, in each of these countries, on each of these days.
pub data Bundle { outlets: List<Outlet>, countries: List<Country>, days: Days }

// Outlets share a bundle only if their countries and days are the same, so that a bundle never
// implies a showing that isn't in the list.
pub fn bundles(list: [Showing]) -> List<Bundle> {
  var countries_for = Map<(Outlet, Days), List<Country>>()
  for it in list {
    countries_for.get_or_insert((it.outlet, it.days), []).push(it.country)
  }

  var outlets_for = Map<(List<Country>, Days), List<Outlet>>()
  for (outlet, run), countries in countries_for {
    outlets_for.get_or_insert((countries, run), []).push(outlet)
  }

  outlets_for.map(((countries, run), outlets) => Bundle { outlets, countries, days: run })
}

// Gives phrases such as "streaming in Norway and Sweden on 1 Sep 2027".
pub fn showings(list: [Showing]) -> List<Text> {
  bundles(list).map(bundle => phrase(bundle, country_names(bundle.countries)))
}

// Gives a phrase such as "For streaming in Norway on 1 Sep 2027".
pub fn terms(agreement: Agreement) -> Text {
  bundle = Bundle {
    outlets: agreement.outlets,
    countries: agreement.countries,
    days: agreement.term,
  }

  "For {phrase(bundle, country_names(bundle.countries))}"
}

fn phrase(bundle: Bundle, places: Str) -> Text {
  "{outlet_names(bundle.outlets)} in {places} {period(bundle.days)}"
}

// A sentence for each permission that a layer lacks in a window that it's in.
pub fn shortfall(layer: Layer, request: Request, window: Span) -> List<Text> {
  if layer.agreements.is_empty() and not layer.has_signed_record() {
    return ["No permission is on record."]
  }

  asked = Set.of(request.showings.map(it => it.country)).size
  bundles(shortfalls.missing(layer, request, window)).map(bundle => {
    places = if bundle.countries.size == asked and asked > 2 {
      "all {asked} countries"
    } else {
      country_names(bundle.countries)
    }

    opening = if bundle.days.count() == 1 { "One day short:" } else { "Not cleared for" }
    "{opening} {phrase(bundle, places)}."
  })
}

// Why a layer blocks a window, and which agreements for it are still to be signed.
pub fn blocking(layer: Layer, request: Request, window: Span) -> Text {
  lacking = shortfall(layer, request, window).join(" ")
  unsigned = layer.recorded.filter(it => not it.is_signed).map(it => it.terms.reference)
  if unsigned.is_empty() { lacking } else { "{lacking} Awaiting signature: {series(unsigned)}." }
}
