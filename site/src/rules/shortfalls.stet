// What a piece of material lacks in a window, where each of its seconds may lack something else.
import ./clearance { Request }
import ./clips { Layer }
import ./rights { Country, Outlet, Showing }
import ./spans { Span }

// Some seconds of the material, and what each of them lacks.
pub data Shortfall { span: Span, gaps: List<Showing> }

pub fn find(layer: Layer, request: Request) -> List<Shortfall> {
  clearance.uncleared_spans(layer, request).map(span => Shortfall {
    span,
    gaps: rights.missing(layer.agreements_at(span.from), request.showings),
  })
}

// A country, outlet and day is missing if any of the material's seconds in the window lacks it.
pub fn missing(layer: Layer, request: Request, window: Span) -> List<Showing> {
  claim every country: Country {
    every outlet: Outlet {
      every day: Int {
        result.any(it => it.has(country, outlet, day))
          == (request.showings.any(it => it.has(country, outlet, day))
            and any second in window.from..window.to {
              layer.is_at(second) and not layer.permits(second, country, outlet, day)
            })
      }
    }
  }

  claim every gap in result {
    any it in request.showings { it.country == gap.country and it.outlet == gap.outlet }
  }

  gaps_within(find(layer, request), request, window)
}

fn gaps_within(found: [Shortfall], request: Request, window: Span) -> List<Showing> {
  inside = found.filter(it => it.span.overlaps(window))

  // The search asks this of every window, and there's seldom more than one.
  if inside.size <= 1 { return inside.flat_map(it => it.gaps) }
  rights.joined(inside.flat_map(it => it.gaps), request.showings)
}

// How much permission a window lacks, counting a day once for each country and outlet.
pub fn days_within(found: [Shortfall], request: Request, window: Span) -> Int {
  gaps_within(found, request, window).sum(gap => gap.days.count())
}
