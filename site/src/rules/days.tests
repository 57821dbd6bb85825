type SmallDay = Int where 0 <= it <= 20

fn run(a: SmallDay, b: SmallDay) -> Days { Days { first: min(a, b), last: max(a, b) } }

test "terms that meet end to end leave no gap" {
  expect gaps(run(1, 10), [run(6, 12), run(0, 5)]).is_empty()
}

test "one day between two terms is a gap" {
  expect gaps(run(1, 10), [run(0, 4), run(6, 12)]) == [run(5, 5)]
}

test "the first and the last day both count" {
  expect gaps(run(1, 10), [run(2, 9)]) == [run(1, 1), run(10, 10)]
}

test "with no terms, all of it is a gap" { expect gaps(run(3, 3), []) == [run(3, 3)] }

test "a year that has a leap day is 366 days long, and can't run backward" {
  (first, last) = (Date { year: 2027, month: 3, day: 1 }, Date { year: 2028, month: 2, day: 29 })
  expect Days.between(first, last)?.count() == 366
  expect Days.between(last, first) is none
}

test "gaps are whole and in order, as a walk through the days finds them" (
  ends: List<(SmallDay, SmallDay)>,
) {
  var expected = List<Days>()
  for day in 2..=18 {
    if ends.any(((a, b)) => a <= day <= b or b <= day <= a) { continue }
    if expected.last()?.last == day - 1 {
      expected[expected.size - 1].last = day
    } else {
      expected.push(run(day, day))
    }
  }

  expect gaps(run(2, 18), ends.map(((a, b)) => run(a, b))) == expected
}
