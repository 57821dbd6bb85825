import ./dates { typed }

test "the brief's search asks for five countries on two outlets, for 366 days each" {
  request = example.request()
  expect request.showings.size == 10 and request.showings.all(it => it.days.count() == 366)
}

test "an outlet's own dates apply to it alone" {
  premiere = Booking { outlet: :tv, own_dates: typed("2027-03-05", "2027-03-05") }
  request = Search { ..example, countries: [:norway] }.with_booking(premiere).request()
  expect request.showings.map(it => (it.outlet, it.days.count())) == [(:tv, 1), (:streaming, 366)]
}

test "a search that's half filled is refused, and says why" {
  expect Search { ..example, seconds: "" }.request() fails Problem.no_length
  expect Search { ..example, seconds: "0" }.request() fails Problem.no_length
  expect Search { ..example, countries: [] }.request() fails Problem.no_country
  expect Search { ..example, bookings: [] }.request() fails Problem.no_outlet
  expect Search { ..example, dates: typed("2027-03-01", "") }.request() fails Problem.no_date
  backward = typed("2027-03-02", "2027-03-01")
  expect Search { ..example, dates: backward }.request() fails Problem.backward_dates
}
