// Runs of calendar days, and the gaps that several of them leave.
import time { Date, DayNumber }

// Both ends are included, as they are in a contract.
pub data Days { first: DayNumber, last: DayNumber } where first <= last

// This is none if the dates are in the wrong order.
pub fn Days.between(first: Date, last: Date) -> Days? {
  (from, to) = (first.day_number(), last.day_number())
  if from <= to { Days { first: from, last: to } } else { none }
}

pub fn Days.has(self, day: Int) -> Bool { @first <= day <= @last }

pub fn Days.count(self) -> Int { @last - @first + 1 }

// The days that `term` leaves uncovered, as up to two runs.
fn Days.without(self, term: Days) -> List<Days> {
  claim every day: Int {
    result.any(gap => gap.has(day)) == (@has(day) and not term.has(day))
  }

  var left = List<Days>()
  if @first < term.first {
    left.push(Days { first: @first, last: min(@last, term.first - 1) })
  }

  if term.last < @last {
    left.push(Days { first: max(@first, term.last + 1), last: @last })
  }

  left
}

// The wanted days that none of the terms covers, earliest first. The terms may overlap, and may
// come in any order.
pub fn gaps(wanted: Days, terms: [Days]) -> List<Days> {
  claim every day: Int {
    result.any(gap => gap.has(day)) == (wanted.has(day) and not terms.any(term => term.has(day)))
  }

  var open: List<Days> = [wanted]
  for term in terms { open = open.flat_map(gap => gap.without(term)) }
  open
}
