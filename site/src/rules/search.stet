// What the producer has entered so far, and the request that it stands for.
import time { Date }
import ./clearance { Request }
import ./clips { Length }
import ./dates { Dates }
import ./problems { Problem }
import ./rights { Country, Outlet, Showing }

// An outlet runs for the search's dates, unless it has its own, as a single broadcast might.
pub data Booking { outlet: Outlet, own_dates: Dates? = none }

// No outlet has two sets of dates. The form and its links have room for just one.
pub spec fn books_once(bookings: [Booking]) -> Bool {
  every a in bookings {
    every b in bookings { a.outlet != b.outlet or a == b }
  }
}

pub data Search {
  words: Text,
  seconds: Text,
  countries: List<Country>,
  bookings: List<Booking>,
  dates: Dates,
}

// The brief's search, which the page opens with.
pub const example = Search {
  words: "harbor",
  seconds: "20",
  countries: [:norway, :sweden, :denmark, :finland, :iceland],
  bookings: [Booking { outlet: :tv }, Booking { outlet: :streaming }],
  dates: Dates { first: Date.of(2027, 3, 1), last: Date.of(2028, 2, 29) },
}

fn Search.dates_of(self, booking: Booking) -> Dates { booking.own_dates else @dates }

spec fn Search.is_for(self, showing: Showing, booking: Booking) -> Bool {
  dates = if booking.own_dates is some(own) { own } else { @dates }
  showing.outlet == booking.outlet
    and dates.first?.day_number() == showing.days.first
    and dates.last?.day_number() == showing.days.last
}

pub spec fn Search.asks_for(self, country: Country, outlet: Outlet, day: Int) -> Bool {
  @countries.has(country) and any booking in @bookings {
    booking.outlet == outlet and (booking.own_dates else @dates).include(day)
  }
}

// This goes further than `Dates.days`: the search's dates count even while every outlet has its
// own, and a short year anywhere gets its advice before any other date's problem.
fn Search.has_short_year(self) -> Bool {
  @dates.has_short_year() or @bookings.any(booking => @dates_of(booking).has_short_year())
}

spec fn Search.is_complete(self) -> Bool {
  @seconds.to_int() is some(seconds)
    and Length.of(seconds) is not none
    and not @countries.is_empty()
    and not @bookings.is_empty()
    and not @has_short_year()
    and every booking in @bookings { (booking.own_dates else @dates).are_complete() }
}

// One showing for each country on each outlet.
pub fn Search.request(self) -> Request {
  claim succeeds == @is_complete()
  claim if succeeds { @seconds.to_int() == result.seconds }

  // Nothing that was asked for goes unchecked.
  claim if succeeds {
    every booking in @bookings {
      every country in @countries {
        any showing in result.showings { showing.country == country and @is_for(showing, booking) }
      }
    }
  }

  claim if succeeds {
    every showing in result.showings {
      @countries.has(showing.country) and any booking in @bookings { @is_for(showing, booking) }
    }
  }

  seconds = Length.of(@seconds.to_int() else 0) else fail Problem.no_length
  if @countries.is_empty() { fail Problem.no_country }
  if @has_short_year() { fail Problem.short_year }
  var showings = List<Showing>()
  for booking in @bookings {
    wanted = @dates_of(booking).days()
    showings += @countries.map(country => Showing { country, outlet: booking.outlet, days: wanted })
  }

  if showings.is_empty() { fail Problem.no_outlet }
  Request { showings, seconds }
}

pub proof fn a_request_is_what_was_asked_for(
  asked: Search,
  country: Country,
  outlet: Outlet,
  day: Int,
) {
  claim if asked.request() returns request {
    request.showings.any(it => it.has(country, outlet, day)) == asked.asks_for(country, outlet, day)
  }
}

pub fn Search.with_words(self, words: Str) -> Search { Search { ..self, words } }

pub fn Search.booking(self, outlet: Outlet) -> Booking? {
  @bookings.first_where(booking => booking.outlet == outlet)
}

pub fn Search.without_outlet(self, outlet: Outlet) -> Search {
  claim result == Search { ..self, bookings: result.bookings }
  claim every other: Booking {
    result.bookings.has(other) == (@bookings.has(other) and other.outlet != outlet)
  }

  claim if books_once(@bookings) { books_once(result.bookings) }

  Search { ..self, bookings: @bookings.filter(booking => booking.outlet != outlet) }
}

// Adds the booking, in place of any other for its outlet.
pub fn Search.with_booking(self, booking: Booking) -> Search {
  claim result == Search { ..self, bookings: result.bookings }
  claim every other: Booking {
    result.bookings.has(other)
      == (other == booking or @bookings.has(other) and other.outlet != booking.outlet)
  }

  claim if books_once(@bookings) { books_once(result.bookings) }

  bookings = @without_outlet(booking.outlet).bookings + [booking]
  Search { ..self, bookings: bookings.sorted_by(it => Int(it.outlet)) }
}
