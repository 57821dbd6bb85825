// Runs of calendar days, and the gaps that several of them leave.
import time { Date, DayNumber }

// Both ends are included, as they are in a contract.
pub data Days { first: DayNumber, last: DayNumber } where first <= last

// This is none if the dates are in the wrong order.
pub fn Days.between(first: Date, last: Date) -> Days? {
  (from, to) = (first.day_number(), last.day_number())
  if from <= to { Days { first: from, last: to } } else { none }
}

pub fn Days.has(self, day: Int) -> Bool { @first <= day <= @last }

pub fn Days.count(self) -> Int { @last - @first + 1 }

// An earlier year, such as 27, wasn't given in full, and its century can't be guessed.
const earliest_day = Date { year: 1900, month: 1, day: 1 }.day_number()
pub const short_year_advice = "Give the year in full, from 1900 on."

pub fn is_in_short_year(day: Int) -> Bool { day < earliest_day }

// The days that `term` leaves uncovered, as up to two runs.
fn Days.without(self, term: Days) -> List<Days> {
  claim every day: Int {
    result.any(gap => gap.has(day)) == (@has(day) and not term.has(day))
  }

  var left = List<Days>()
  if @first < term.first {
    left.push(Days { first: @first, last: min(@last, term.first - 1) })
  }

  if term.last < @last {
    left.push(Days { first: max(@first, term.last + 1), last: @last })
  }

  left
}

// The wanted days that none of the terms covers, earliest first. The terms may overlap, and may
// come in any order.
pub fn gaps(wanted: Days, terms: [Days]) -> List<Days> {
  claim every day: Int {
    result.any(gap => gap.has(day)) == (wanted.has(day) and not terms.any(term => term.has(day)))
  }

  var open: List<Days> = [wanted]
  for term in terms { open = open.flat_map(gap => gap.without(term)) }
  open
}
