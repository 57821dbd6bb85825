// Ways to ask for a little less, so that a clip can air with no new permission.
import time { Date }
import ./clearance { Request }
import ./clips { Clip }
import ./rights { Country, Outlet }
import ./search { Booking, Dates, Search }
import ./spans
import ./verdicts

pub type Compromise =
  | drop_countries(List<Country>)
  | drop_outlets(List<Outlet>)
  | end_by(Date)
  | wait_until(Date)
  | shorten(Size)

pub fn Compromise.apply_to(self, asked: Search) -> Search {
  match self {
    :drop_countries(dropped) => Search {
      ..asked,
      countries: asked.countries.filter(it => not dropped.has(it)),
    }
    :drop_outlets(dropped) => Search {
      ..asked,
      bookings: asked.bookings.filter(it => not dropped.has(it.outlet)),
    }
    :shorten(seconds) => Search { ..asked, seconds: "{seconds}" }
    :end_by(_) | :wait_until(_) => {
      bookings =
        asked.bookings.map(it => Booking { ..it, own_dates: it.own_dates.map(own => @narrow(own)) })
      Search { ..asked, dates: @narrow(asked.dates), bookings }
    }
  }
}

fn Compromise.narrow(self, dates: Dates) -> Dates {
  match self {
    :end_by(limit) => Dates { ..dates, last: dates.last.map(last => min(last, limit)) }
    :wait_until(limit) => Dates { ..dates, first: dates.first.map(first => max(first, limit)) }
    else => dates
  }
}

// Any one of these gives the clip a long enough stretch with its sound.
pub fn find(clip: Clip, asked: Search) -> List<Compromise> {
  claim every compromise in result { is_ready(clip, compromise.apply_to(asked)) }

  request = asked.request() catch _ { return [] }
  if is_ready(clip, asked) { return [] }
  guesses(clip, request).filter(guess => is_ready(clip, guess.apply_to(asked)))
}

fn is_ready(clip: Clip, asked: Search) -> Bool {
  request = asked.request() catch _ { return false }
  verdicts.judge(clip, request) is :ready(_)
}

// Each guess steps around all the gaps of the closest miss. Some leave nothing to ask for.
fn guesses(clip: Clip, request: Request) -> List<Compromise> {
  blockers = verdicts.closest_miss(clip, request)?.blockers else []
  gaps = blockers.flat_map(layer => rights.missing(layer.agreements, request.showings))
  var found: List<Compromise> = [
    :drop_countries(Country.all.filter(country => gaps.any(gap => gap.country == country))),
    :drop_outlets(Outlet.all.filter(outlet => gaps.any(gap => gap.outlet == outlet))),
  ]

  edges =
    gaps.flat_map(gap => [gap.days.first, gap.days.last]).map(day => Date.from_day_number(day))
  if edges.min()?.plus_days(-1) is some(date) { found.push(:end_by(date)) }
  if edges.max()?.plus_days(1) is some(date) { found.push(:wait_until(date)) }

  // Less than half of what was wanted is no longer the same shot.
  longest = spans.length_of(clearance.longest_stretch(clip, request, :kept))
  if 2 * longest >= request.seconds { found.push(:shorten(longest)) }
  found
}
