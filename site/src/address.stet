// Writes a search into a link, and reads it back. It all goes in the query, so that any host of
// static files can serve the page.
import time { Date }
import url { Param }
import ./rules/rights { Country, Outlet }
import ./rules/search { Booking, Dates, Search, example }

// `page` is a clip's id, the name of another screen, or "" for the results.
pub fn link(asked: Search, page: Str) -> Href {
  countries = asked.countries.map(country => country.code).join(".")
  outlets = asked.bookings.map(write_booking).join(".")
  (words, seconds, dates) = (asked.words, asked.seconds, write_dates(asked.dates))
  "/?q={words}&s={seconds}&in={countries}&on={outlets}&dates={dates}&page={page}"
}

// What the address leaves out is as in the example. A field that can't be read in full is left
// blank in the form, since going on with a part of it would clear clips for less than was asked.
pub fn read(address: Str) -> Search {
  read_query(url.parse_query(address.cut('#').0.cut('?').1 else ""))
}

fn read_query(query: [Param]) -> Search {
  Search {
    words: field(query, "q") else example.words,
    seconds: field(query, "s") else example.seconds,
    countries: field(query, "in").map(text => read_countries(text)) else example.countries,
    bookings: field(query, "on").map(text => read_bookings(text)) else example.bookings,
    dates: field(query, "dates").map(text => read_dates(text)) else example.dates,
  }
}

// A field that's given twice, with different values, is blank.
fn field(query: [Param], name: Str) -> Text? {
  first = try query.first_where(it => it.name == name)
  if query.any(it => it.name == name and it.value != first.value) { "" } else { first.value }
}

fn read_countries(text: Str) -> List<Country> {
  codes = text.split('.').list()
  found = Country.all.filter(country => codes.has(country.code))
  if codes.all(code => found.any(country => country.code == code)) { found } else { [] }
}

fn write_booking(booking: Booking) -> Text {
  dates = booking.own_dates else return booking.outlet.name
  "{booking.outlet.name}_{write_dates(dates)}"
}

// The form has room for one booking of each outlet, so a second that differs can't be read.
fn read_bookings(text: Str) -> List<Booking> {
  entries = text.split('.').list().map(entry => read_booking(entry))
  found = Outlet.all.filter_map(outlet => try entries.first_where(it => it?.outlet == outlet))
  if entries.all(entry => entry is some(booking) and found.has(booking)) { found } else { [] }
}

fn read_booking(text: Str) -> Booking? {
  (name, dates) = text.cut('_')
  Booking { outlet: try Outlet.from_name(name), own_dates: dates.map(it => read_dates(it)) }
}

fn write_dates(dates: Dates) -> Text {
  "{dates.first?.text() else ""}_{dates.last?.text() else ""}"
}

fn read_dates(text: Str) -> Dates {
  (first, last) = text.cut('_')
  Dates { first: Date.parse(first), last: Date.parse(last else "") }
}
