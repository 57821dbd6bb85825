fn dates(first: Str, last: Str) -> Dates {
  Dates { first: Date.parse(first), last: Date.parse(last) }
}

test "the brief's search asks for five countries on two outlets, for 366 days each" {
  request = example.request()
  expect request.showings.size == 10 and request.showings.all(it => it.days.count() == 366)
}

test "an outlet's own dates apply to it alone" {
  premiere = Booking { outlet: :tv, own_dates: dates("2027-03-05", "2027-03-05") }
  request = Search { ..example, countries: [:norway] }.with_booking(premiere).request()
  expect request.showings.map(it => (it.outlet, it.days.count())) == [(:tv, 1), (:streaming, 366)]
}

test "a search that's half filled is refused, and says why" {
  expect Search { ..example, seconds: "" }.request() fails Problem.no_length
  expect Search { ..example, seconds: "0" }.request() fails Problem.no_length
  expect Search { ..example, countries: [] }.request() fails Problem.no_country
  expect Search { ..example, bookings: [] }.request() fails Problem.no_outlet
  expect Search { ..example, dates: dates("2027-03-01", "") }.request() fails Problem.no_date
  backward = dates("2027-03-02", "2027-03-01")
  expect Search { ..example, dates: backward }.request() fails Problem.backward_dates
}

test "a term ends on the day before its anniversary, or with a short month" {
  expect dates("2027-03-01", "").lasting(12) == dates("2027-03-01", "2028-02-29")
  expect dates("2028-02-29", "").lasting(12) == dates("2028-02-29", "2029-02-28")
  expect dates("9999-06-01", "").lasting(12) is none
  expect dates("", "2027-03-01").lasting(1) is none
}
