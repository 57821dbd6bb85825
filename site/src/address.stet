// Writes a search into a link, and reads it back. It all goes in the query, so that any host of
// static files can serve the page.
import time { Date }
import url { Param }
import ./rules/dates { Dates }
import ./rules/rights { Country, Outlet }
import ./rules/search { Booking, Search, example }

part proofs/address

// `page` names a clip, a trim of one or another screen, and is "" for the results.
pub fn link(asked: Search, page: Str) -> Href {
  Href.on_this_site("/?{url.build_query(write_query(asked, page))}")
    else panic("an escaped query can't lead off the site")
}

fn write_query(asked: Search, page: Str) -> List<Param> {
  [
    Param { name: "q", value: asked.words },
    Param { name: "s", value: asked.seconds },
    Param { name: "in", value: write_countries(asked.countries) },
    Param { name: "on", value: write_bookings(asked.bookings) },
    Param { name: "dates", value: write_dates(asked.dates) },
    Param { name: "page", value: page },
  ]
}

// What a short link such as /?in=NO leaves out is as in the example. A field that can't be read in
// full is left blank, since going on with a part of it would clear clips for less than was asked.
pub fn read(address: Str) -> Search {
  claim search.books_once(result.bookings)

  read_query(query_of(address))
}

fn query_of(address: Str) -> List<Param> { url.parse_query(address.cut('#').0.cut('?').1 else "") }

fn read_query(query: [Param]) -> Search {
  words = field(query, "q") else example.words

  // It may have been cut off inside a list, so even the fields that are left can't be trusted.
  if has_lost_a_field(query) {
    dates = Dates { first: none, last: none }
    return Search { words, seconds: "", countries: [], bookings: [], dates }
  }

  Search {
    words,
    seconds: field(query, "s") else example.seconds,
    countries: field(query, "in").map(text => read_countries(text)) else example.countries,
    bookings: field(query, "on").map(text => read_bookings(text)) else example.bookings,
    dates: field(query, "dates").map(text => read_dates(text)) else example.dates,
  }
}

// The page's own links begin with the words, and go on to give all the rest.
fn has_lost_a_field(query: [Param]) -> Bool {
  field(query, "q") is not none
    and ["s", "in", "on", "dates"].any(name => field(query, name) is none)
}

// A field that's given twice, with different values, is blank.
fn field(query: [Param], name: Str) -> Text? {
  claim every it in query { it.name != name or result == it.value or result == "" }

  first = try query.first_where(it => it.name == name)
  if query.any(it => it.name == name and it.value != first.value) { "" } else { first.value }
}

fn write_countries(countries: [Country]) -> Text {
  countries.map(country => country.code).join(".")
}

fn read_countries(text: Str) -> List<Country> {
  spec is_readable = every code in text.parts('.') {
    any country: Country { country.code == code }
  }

  claim every country: Country {
    result.has(country) == (is_readable and any code in text.parts('.') { country.code == code })
  }

  codes = text.split('.').list()
  found = Country.all.filter(country => codes.has(country.code))
  if codes.all(code => found.any(country => country.code == code)) { found } else { [] }
}

fn write_bookings(bookings: [Booking]) -> Text { bookings.map(write_booking).join(".") }

fn write_booking(booking: Booking) -> Text {
  dates = booking.own_dates else return booking.outlet.name
  "{booking.outlet.name}_{write_dates(dates)}"
}

// The form has room for one booking of each outlet, so a second that differs can't be read.
fn read_bookings(text: Str) -> List<Booking> {
  spec listed = text.parts('.').map(entry => read_booking(entry))
  spec is_readable = every a in listed {
    a is not none and every b in listed { a?.outlet != b?.outlet or a == b }
  }

  claim every booking: Booking {
    result.has(booking) == (is_readable and listed.has(some(booking)))
  }

  claim search.books_once(result)

  entries = text.split('.').list().map(entry => read_booking(entry))
  prove entries == listed
  found = Outlet.all.filter_map(outlet => try entries.first_where(it => it?.outlet == outlet))
  if entries.all(entry => entry is some(booking) and found.has(booking)) { found } else { [] }
}

fn read_booking(text: [u8]) -> Booking? {
  (name, dates) = text.cut('_')
  outlet = try Outlet.all.first_where(it => it.name == name)
  Booking { outlet, own_dates: dates.map(it => read_dates(it)) }
}

fn write_dates(dates: Dates) -> Text {
  "{dates.first?.text() else ""}_{dates.last?.text() else ""}"
}

fn read_dates(text: [u8]) -> Dates {
  (first, last) = text.cut('_')
  Dates { first: Date.parse(first), last: Date.parse(last else "") }
}

// Only the order of the lists, and their repeats, may differ.
spec fn is_same_search(a: Search, b: Search) -> Bool {
  a.words == b.words
    and a.seconds == b.seconds
    and a.dates == b.dates
    and (every country: Country { a.countries.has(country) == b.countries.has(country) })
    and (every booking: Booking { a.bookings.has(booking) == b.bookings.has(booking) })
}

pub proof fn a_search_survives_its_link(asked: Search, page: Str) {
  require search.books_once(asked.bookings)
  claim is_same_search(read(link(asked, page)), asked)

  query_reads_back(asked, page)
}

// The text is exactly these dates, or else one of them has been left blank.
spec fn dates_account_for(dates: Dates, text: [u8]) -> Bool {
  (some(first), some(last)) = (dates.first, dates.last) else return true
  text == time.date_text(first) + "_" + time.date_text(last)
}

spec fn booking_accounts_for(booking: Booking, text: [u8]) -> Bool {
  own = booking.own_dates else return text == booking.outlet.name
  text.cut('_') is (name, some(dates))
    and name == booking.outlet.name
    and dates_account_for(own, dates)
}

// However a field was damaged, it's read in full or left blank, and a blank clears nothing.
pub proof fn no_part_of_a_field_is_dropped(address: Str, given: Param) {
  require query_of(address).has(given)

  spec asked = read(address)
  claim if given.name == "s" { asked.seconds == "" or asked.seconds == given.value }
  claim if given.name == "dates" { dates_account_for(asked.dates, given.value) }
  claim if given.name == "in" and not asked.countries.is_empty() {
    every code in given.value.parts('.') {
      any country in asked.countries { country.code == code }
    }
  } by {
    countries_are_read_in_full(given.value)
  }

  claim if given.name == "on" and not asked.bookings.is_empty() {
    every entry in given.value.parts('.') {
      any booking in asked.bookings { booking_accounts_for(booking, entry) }
    }
  } by {
    bookings_are_read_in_full(given.value)
  }

  dates_are_read_in_full(given.value)
  blanks_stay_blank()
}
