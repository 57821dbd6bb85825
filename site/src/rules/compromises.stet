// Ways to ask for a little less, so that a clip can air with no new permission.
import time { Date }
import ./clearance { Request }
import ./clips { Clip }
import ./dates { Dates }
import ./rights { Country, Outlet, Showing }
import ./search { Booking, Search }
import ./shortfalls
import ./spans
import ./verdicts

pub type Compromise =
  | drop_countries(List<Country>)
  | drop_outlets(List<Outlet>)
  | end_by(Date)
  | wait_until(Date)
  | shorten(Size)

// What its label says that the producer will go without.
spec fn Compromise.gives_up(self, country: Country, outlet: Outlet, day: Int) -> Bool {
  match self {
    :drop_countries(dropped) => dropped.has(country)
    :drop_outlets(dropped) => dropped.has(outlet)
    :end_by(limit) => day > limit.day_number()
    :wait_until(limit) => day < limit.day_number()
    :shorten(_) => false
  }
}

pub fn Compromise.apply_to(self, asked: Search) -> Search {
  // It asks for nothing new, and for all the rest.
  claim every country: Country {
    every outlet: Outlet {
      every day: Int {
        result.asks_for(country, outlet, day)
          == (asked.asks_for(country, outlet, day) and not @gives_up(country, outlet, day))
      }
    }
  }

  // The form's other fields stay as they were.
  claim result == match self {
    :drop_countries(_) => Search { ..asked, countries: result.countries }
    :drop_outlets(_) => Search { ..asked, bookings: result.bookings }
    :end_by(_) | :wait_until(_) => Search {
      ..asked,
      dates: result.dates,
      bookings: result.bookings,
    }
    :shorten(_) => Search { ..asked, seconds: result.seconds }
  }

  claim if self is :shorten(seconds) { result.seconds.to_int() == seconds }

  // So it survives the link that offers it.
  claim if search.books_once(asked.bookings) { search.books_once(result.bookings) }

  match self {
    :drop_countries(dropped) => Search {
      ..asked,
      countries: asked.countries.filter(it => not dropped.has(it)),
    }
    :drop_outlets(dropped) => Search {
      ..asked,
      bookings: asked.bookings.filter(it => not dropped.has(it.outlet)),
    }
    :shorten(seconds) => Search { ..asked, seconds: "{seconds}" }
    :end_by(_) | :wait_until(_) => {
      bookings =
        asked.bookings.map(it => Booking { ..it, own_dates: it.own_dates.map(own => @narrow(own)) })
      Search { ..asked, dates: @narrow(asked.dates), bookings }
    }
  }
}

fn Compromise.narrow(self, dates: Dates) -> Dates {
  match self {
    :end_by(limit) => Dates { ..dates, last: dates.last.map(last => min(last, limit)) }
    :wait_until(limit) => Dates { ..dates, first: dates.first.map(first => max(first, limit)) }
    else => dates
  }
}

// Whether it names only things that were asked for, and at least one.
spec fn Compromise.is_part_of(self, request: Request) -> Bool {
  match self {
    :drop_countries(dropped) => not dropped.is_empty()
      and every country in dropped { request.showings.any(it => it.country == country) }
    :drop_outlets(dropped) => not dropped.is_empty()
      and every outlet in dropped { request.showings.any(it => it.outlet == outlet) }
    :shorten(seconds) => seconds < request.seconds <= 2 * seconds
    else => true
  }
}

// Any one of these gives the clip a long enough stretch with its sound.
pub fn find(clip: Clip, asked: Search) -> List<Compromise> {
  claim every compromise in result { is_ready(clip, compromise.apply_to(asked)) }
  claim every compromise in result {
    asked.request() returns request and compromise.is_part_of(request)
  }

  request = asked.request() catch _ { return [] }
  if is_ready(clip, asked) { return [] }
  prove every guess: Compromise {
    if guess.drops_nothing() { identical(guess.apply_to(asked), asked) }
  }

  guesses(clip, request).filter(guess => is_ready(clip, guess.apply_to(asked)))
}

fn is_ready(clip: Clip, asked: Search) -> Bool {
  claim result == (asked.request() returns wanted and verdicts.has_stretch(clip, wanted, :kept))

  request = asked.request() catch _ { return false }
  verdicts.judge(clip, request) is :ready(_)
}

spec fn Compromise.drops_nothing(self) -> Bool { self is :drop_countries([]) | :drop_outlets([]) }

// Each guess steps around all the gaps of the closest miss with sound. Some leave nothing to ask
// for.
fn guesses(clip: Clip, request: Request) -> List<Compromise> {
  proved require not verdicts.has_stretch(clip, request, :kept)
  claim every guess in result { guess.drops_nothing() or guess.is_part_of(request) }

  gaps = if verdicts.closest_miss(clip, request, :kept) is some(miss) {
    miss.blockers.flat_map(layer => shortfalls.missing(layer, request, miss.window))
  } else {
    List<Showing>()
  }

  prove every gap in gaps {
    any it in request.showings { it.country == gap.country and it.outlet == gap.outlet }
  }

  var found: List<Compromise> = [
    :drop_countries(Country.all.filter(country => gaps.any(gap => gap.country == country))),
    :drop_outlets(Outlet.all.filter(outlet => gaps.any(gap => gap.outlet == outlet))),
  ]

  edges =
    gaps.flat_map(gap => [gap.days.first, gap.days.last]).map(day => Date.from_day_number(day))
  if edges.min()?.plus_days(-1) is some(date) { found.push(:end_by(date)) }
  if edges.max()?.plus_days(1) is some(date) { found.push(:wait_until(date)) }

  // Less than half of what was wanted is no longer the same shot.
  longest = spans.length_of(clearance.longest_stretch(clip, request, :kept))
  if 2 * longest >= request.seconds { found.push(:shorten(longest)) }
  found
}
