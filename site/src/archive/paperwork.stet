// The agreements that many clips share, and short ways to write the others. All of it is made up.
import time { Date }
import ../rules/clips { Kind, Layer }
import ../rules/days { Days }
import ../rules/rights { Agreement, Country, Outlet }
import ../rules/spans { Span }

pub const everywhere: List<Country> = Country.all
pub const nordics: List<Country> = Country.all.filter(country => country.is_nordic)
pub const scandinavia: List<Country> = [:norway, :sweden, :denmark]

pub const all_outlets: List<Outlet> = Outlet.all
pub const broadcast: List<Outlet> = [:tv, :streaming]

// `term` is written as "2027-01-01 2027-12-31". The archive is all constants, so a mistake in a
// date stops the build.
pub fn deal(
  reference: Str,
  licensor: Str,
  countries: [Country],
  outlets: [Outlet],
  term: Str,
) -> Agreement {
  [first, last] =
    term.split(' ').list().filter_map(word => Date.parse(word)) else panic("a term has two dates")
  days = Days.between(first, last) else panic("a term can't end before it begins")
  Agreement { reference, licensor, countries, outlets, term: days }
}

pub fn layer(kind: Kind, title: Str, seconds: [(Size, Size)], agreements: [Agreement]) -> Layer {
  Layer { title, kind, spans: seconds.map(((from, to)) => Span { from, to }), agreements }
}

pub const in_house: List<Agreement> = [
  deal("OWN-1", "Our own production", everywhere, all_outlets, "1950-01-01 2099-12-31"),
]

pub const music_blanket: List<Agreement> = [
  deal("MUS-24", "Northern Composers", nordics, [:tv], "2024-01-01 2030-12-31"),
  deal("MUS-25", "Northern Composers", nordics, [:streaming], "2025-01-01 2027-12-31"),
  deal("MUS-28", "Northern Composers", nordics, [:streaming], "2028-01-01 2029-12-31"),
]

pub const guild_terms: List<Agreement> = [
  deal("ACT-22", "Performers’ Guild", everywhere, broadcast, "2022-01-01 2027-06-30"),
  deal("ACT-27", "Performers’ Guild", everywhere, all_outlets, "2027-07-01 2031-06-30"),
]
