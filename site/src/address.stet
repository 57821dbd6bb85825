// Writes a search into a link, and reads it back. It all goes in the query, so that any host of
// static files can serve the page.
import time { Date }
import ./rules/rights { Country, Outlet }
import ./rules/search { Booking, Dates, Search, example }

// `page` is a clip's id, the name of another screen, or "" for the results.
pub fn link(asked: Search, page: Str) -> Href {
  countries = asked.countries.map(country => country.code).join(".")
  outlets = asked.bookings.map(write_booking).join(".")
  (words, seconds, dates) = (asked.words, asked.seconds, write_dates(asked.dates))
  "/?q={words}&s={seconds}&in={countries}&on={outlets}&dates={dates}&page={page}"
}

// What the query leaves out is as in the example. What can't be read is left blank in the form.
pub fn read(query: fn(Str) -> Text?) -> Search {
  Search {
    words: query("q") else example.words,
    seconds: query("s") else example.seconds,
    countries: query("in").map(text => read_countries(text)) else example.countries,
    bookings: query("on").map(text => read_bookings(text)) else example.bookings,
    dates: query("dates").map(text => read_dates(text)) else example.dates,
  }
}

fn read_countries(text: Str) -> List<Country> {
  Country.all.filter(country => text.split('.').any(code => code == country.code))
}

fn write_booking(booking: Booking) -> Text {
  dates = booking.own_dates else return booking.outlet.name
  "{booking.outlet.name}_{write_dates(dates)}"
}

fn read_bookings(text: Str) -> List<Booking> {
  Outlet.all.filter_map(outlet => {
    entry = try text.split('.').list().first_where(it => it.cut('_').0 == outlet.name)
    Booking { outlet, own_dates: entry.cut('_').1.map(dates => read_dates(dates)) }
  })
}

fn write_dates(dates: Dates) -> Text {
  "{dates.first?.text() else ""}_{dates.last?.text() else ""}"
}

fn read_dates(text: Str) -> Dates {
  (first, last) = text.cut('_')
  Dates { first: Date.parse(first), last: Date.parse(last else "") }
}
