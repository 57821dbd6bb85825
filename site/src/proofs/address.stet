// The lemmas behind address.stet's two rules, a field at a time.
part of address

proof fn query_reads_back(asked: Search, page: Str) {
  require search.books_once(asked.bookings)
  claim is_same_search(read_query(write_query(asked, page)), asked)

  dates_read_back(asked.dates)
  countries_read_back(asked.countries)
  bookings_read_back(asked.bookings)
}

proof fn dates_read_back(dates: Dates) {
  claim read_dates(write_dates(dates)) == dates
  claim not write_dates(dates).has('.')
}

proof fn countries_read_back(countries: [Country]) {
  claim every country: Country {
    read_countries(write_countries(countries)).has(country) == countries.has(country)
  }

  if countries.size > 0 { list_splits_back(countries.map(country => country.code)) }
}

proof fn bookings_read_back(bookings: [Booking]) {
  require search.books_once(bookings)
  claim every booking: Booking {
    read_bookings(write_bookings(bookings)).has(booking) == bookings.has(booking)
  }

  prove every booking in bookings {
    read_booking(write_booking(booking)) == booking and not write_booking(booking).has('.')
  }

  if bookings.size > 0 { list_splits_back(bookings.map(write_booking)) }
}

proof fn list_splits_back(items: [[u8]]) {
  require items.size > 0 and every item in items { not item.has('.') }
  claim items.join(".").parts('.') == items

  last = items.size - 1
  if last > 0 { list_splits_back(items[..last]) }
}

proof fn blanks_stay_blank() {
  claim read_countries("").is_empty()
    and read_bookings("").is_empty()
    and read_dates("").last is none
}

proof fn dates_are_read_in_full(text: [u8]) {
  claim dates_account_for(read_dates(text), text)

  cut_is(text, '_')
}

proof fn countries_are_read_in_full(text: Str) {
  spec found = read_countries(text)
  claim found.is_empty() or every code in text.parts('.') {
    any country in found { country.code == code }
  }
}

proof fn booking_is_read_in_full(entry: [u8]) {
  claim if read_booking(entry) is some(booking) { booking_accounts_for(booking, entry) }

  if entry.cut('_').1 is some(dates) { dates_are_read_in_full(dates) }
}

proof fn bookings_are_read_in_full(text: Str) {
  spec found = read_bookings(text)
  claim found.is_empty() or every entry in text.parts('.') {
    any booking in found { booking_accounts_for(booking, entry) }
  }

  if found.first() is some(first) {
    prove every entry in text.parts('.') {
      read_booking(entry) is some(booking)
        and found.has(booking)
        and booking_accounts_for(booking, entry)
    } by {
      booking_is_read_in_full(entry)
    }
  }
}
