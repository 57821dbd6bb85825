pub fn typed(first: Str, last: Str) -> Dates {
  Dates { first: Date.parse(first), last: Date.parse(last) }
}

test "a short year gets its advice before a blank, or dates that run backward" {
  expect typed("0027-03-01", "").days() fails Problem.short_year
  expect typed("2027-03-01", "0028-02-29").days() fails Problem.short_year
  expect typed("", "2028-02-29").days() fails Problem.no_date
  expect typed("2027-03-02", "2027-03-01").days() fails Problem.backward_dates
  expect typed("1900-01-01", "1900-01-01").days().count() == 1
}

test "a term ends on the day before its anniversary, or with a short month" {
  expect typed("2027-03-01", "").lasting(12) == typed("2027-03-01", "2028-02-29")
  expect typed("2028-02-29", "").lasting(12) == typed("2028-02-29", "2029-02-28")
  expect typed("9999-06-01", "").lasting(12) is none
  expect typed("", "2027-03-01").lasting(1) is none
}
