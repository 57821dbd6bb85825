// A first and a last day as they're typed, for a search or an agreement, and how they're checked.
import time { Date }
import ./days { Days }
import ./problems { Problem }

// An earlier year, such as 27, wasn't given in full, and its century can't be guessed.
const earliest_day = Date { year: 1900, month: 1, day: 1 }.day_number()

pub fn is_in_short_year(day: Int) -> Bool { day < earliest_day }

// A date is none while its field is blank.
pub data Dates { first: Date?, last: Date? }

pub fn Dates.has_short_year(self) -> Bool {
  [@first, @last].any(it => it is some(date) and is_in_short_year(date.day_number()))
}

pub spec fn Dates.are_complete(self) -> Bool {
  (@first, @last) is (some(first), some(last)) and first <= last
}

pub spec fn Dates.include(self, day: Int) -> Bool {
  (@first, @last) is (some(first), some(last)) and first.day_number() <= day <= last.day_number()
}

pub fn Dates.days(self) -> Days {
  claim succeeds == (@are_complete() and not @has_short_year())
  claim if succeeds {
    @first?.day_number() == result.first and @last?.day_number() == result.last
  }

  if @has_short_year() { fail Problem.short_year }
  (some(first), some(last)) = (@first, @last) else fail Problem.no_date
  Days.between(first, last) else fail Problem.backward_dates
}

pub fn Dates.of(run: Days) -> Dates {
  Dates { first: Date.from_day_number(run.first), last: Date.from_day_number(run.last) }
}

// The same first day, and the last day of a term of so many months.
pub fn Dates.lasting(self, months: Int) -> Dates? {
  first = try @first
  anniversary = try first.plus_months(months)

  // A month that's too short to have the anniversary belongs to the term in full.
  last = if anniversary.day < first.day { anniversary } else { try anniversary.plus_days(-1) }
  Dates { first, last }
}
