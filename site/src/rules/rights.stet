// What a producer asks for, what agreements permit, and the difference between the two.
import ./dates
import ./days { Days }

pub table Country | code: Str | label: Str      | is_nordic: Bool {
  norway          | "NO"      | "Norway"        | true
  sweden          | "SE"      | "Sweden"        | true
  denmark         | "DK"      | "Denmark"       | true
  finland         | "FI"      | "Finland"       | true
  iceland         | "IS"      | "Iceland"       | true
  faroes          | "FO"      | "Faroe Islands" | true
  greenland       | "GL"      | "Greenland"     | true
  estonia         | "EE"      | "Estonia"       | false
  germany         | "DE"      | "Germany"       | false
  ireland         | "IE"      | "Ireland"       | false
}

// `label` begins a line, and `noun` goes in the middle of a sentence.
pub table Outlet | label: Str     | noun: Str {
  tv             | "Television"   | "television"
  streaming      | "Streaming"    | "streaming"
  social         | "Social media" | "social media"
  cinema         | "Cinema"       | "cinema"
}

// Showing something in one country, on one outlet, on each of some days.
pub data Showing { country: Country, outlet: Outlet, days: Days }

pub fn Showing.has(self, country: Country, outlet: Outlet, day: Int) -> Bool {
  @country == country and @outlet == outlet and @days.has(day)
}

// An agreement permits each of its outlets in each of its countries, for the whole of its term.
// This module goes by the terms alone, so give it the agreements from `Layer.counting`.
pub data Agreement {
  key reference: Text,
  licensor: Text,
  countries: List<Country>,
  outlets: List<Outlet>,
  term: Days,
}

pub fn Agreement.has_short_year(self) -> Bool { dates.is_in_short_year(@term.first) }

pub spec fn Agreement.permits(self, country: Country, outlet: Outlet, day: Int) -> Bool {
  @countries.has(country) and @outlets.has(outlet) and @term.first <= day <= @term.last
}

// The rule for some agreements on one day, which the claims measure the code against.
pub spec fn is_permitted(
  agreements: [Agreement],
  country: Country,
  outlet: Outlet,
  day: Int,
) -> Bool {
  any agreement in agreements { agreement.permits(country, outlet, day) }
}

pub spec fn is_always_permitted(agreements: [Agreement], wanted: [Showing]) -> Bool {
  every showing in wanted {
    every day in showing.days.first..=showing.days.last {
      is_permitted(agreements, showing.country, showing.outlet, day)
    }
  }
}

// Whether it's for the showing's country and outlet, whichever days are wanted.
fn Agreement.applies_to(self, showing: Showing) -> Bool {
  @countries.has(showing.country) and @outlets.has(showing.outlet)
}

// The days of a showing that this agreement permits, if there are any.
pub fn Agreement.part_of(self, showing: Showing) -> Days? {
  claim every day: Int {
    (result is some(part) and part.has(day))
      == (showing.days.has(day) and @permits(showing.country, showing.outlet, day))
  }

  claim if result is some(part) {
    showing.days.has(part.first) and @permits(showing.country, showing.outlet, part.first)
  }

  (first, last) = (max(@term.first, showing.days.first), min(@term.last, showing.days.last))
  if @applies_to(showing) and first <= last { Days { first, last } } else { none }
}

pub fn Agreement.permits_some(self, wanted: [Showing]) -> Bool {
  claim result == any showing in wanted {
    any day in showing.days.first..=showing.days.last {
      @permits(showing.country, showing.outlet, day)
    }
  }

  wanted.any(showing => @part_of(showing) is not none)
}

// The agreements that a clearance sheet cites: those that permit some of what's wanted.
pub fn relied_on(agreements: [Agreement], wanted: [Showing]) -> List<Agreement> {
  claim every agreement: Agreement {
    result.has(agreement)
      == (agreements.has(agreement) and any showing in wanted {
        any day in showing.days.first..=showing.days.last {
          agreement.permits(showing.country, showing.outlet, day)
        }
      })
  }

  // Someone who looks up only these finds all that the full file would permit.
  claim every showing in wanted {
    every day in showing.days.first..=showing.days.last {
      is_permitted(result, showing.country, showing.outlet, day)
        == is_permitted(agreements, showing.country, showing.outlet, day)
    }
  }

  agreements.filter(agreement => agreement.permits_some(wanted))
}

// The days of a showing that no agreement permits.
fn missing_days(agreements: [Agreement], showing: Showing) -> List<Days> {
  claim every day: Int {
    result.any(gap => gap.has(day))
      == (showing.days.has(day)
        and not is_permitted(agreements, showing.country, showing.outlet, day))
  }

  terms = agreements.filter(it => it.applies_to(showing)).map(it => it.term)
  days.gaps(showing.days, terms)
}

// All that's wanted and isn't permitted, however the agreements are pieced together.
pub fn missing(agreements: [Agreement], wanted: [Showing]) -> List<Showing> {
  claim every country: Country {
    every outlet: Outlet {
      every day: Int {
        result.any(it => it.has(country, outlet, day))
          == (wanted.any(it => it.has(country, outlet, day))
            and not is_permitted(agreements, country, outlet, day))
      }
    }
  }

  claim every gap in result {
    any it in wanted { it.country == gap.country and it.outlet == gap.outlet }
  }

  wanted.flat_map(showing => missing_days(agreements, showing)
    .map(gap => Showing { ..showing, days: gap }))
}

// The wanted showings that are in any of these, in whole runs of days that don't overlap.
pub fn joined(parts: [Showing], wanted: [Showing]) -> List<Showing> {
  claim every country: Country {
    every outlet: Outlet {
      every day: Int {
        result.any(it => it.has(country, outlet, day))
          == (wanted.any(it => it.has(country, outlet, day))
            and parts.any(it => it.has(country, outlet, day)))
      }
    }
  }

  claim every run in result {
    any it in wanted { it.country == run.country and it.outlet == run.outlet }
  }

  wanted.flat_map(showing => days_among(parts, showing)
    .map(run => Showing { ..showing, days: run }))
}

// The days of a showing that are in any of the parts.
pub fn days_among(parts: [Showing], showing: Showing) -> List<Days> {
  claim every day: Int {
    result.any(run => run.has(day))
      == (showing.days.has(day) and parts.any(it => it.has(showing.country, showing.outlet, day)))
  }

  alike = parts.filter(it => it.country == showing.country and it.outlet == showing.outlet)
  left_out = days.gaps(showing.days, alike.map(it => it.days))
  days.gaps(showing.days, left_out)
}

pub fn covers(agreements: [Agreement], showing: Showing) -> Bool {
  claim result == every day in showing.days.first..=showing.days.last {
    is_permitted(agreements, showing.country, showing.outlet, day)
  }

  gaps = missing_days(agreements, showing)

  // If there's a gap, its first day is the one that isn't permitted.
  prove if gaps.first() is some(gap) {
    showing.days.has(gap.first)
      and not is_permitted(agreements, showing.country, showing.outlet, gap.first)
  }

  gaps.is_empty()
}

pub fn covers_all(agreements: [Agreement], wanted: [Showing]) -> Bool {
  claim result == is_always_permitted(agreements, wanted)

  wanted.all(showing => covers(agreements, showing))
}
