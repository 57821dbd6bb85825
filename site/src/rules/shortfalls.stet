// What a piece of material lacks in a window, where each of its seconds may lack something else.
import ./clearance { Request }
import ./clips { Layer }
import ./rights { Country, Outlet, Showing }
import ./spans { Span }

part proofs/shortfalls

// Some seconds of the material, and what each of them lacks.
pub data Shortfall { span: Span, gaps: List<Showing> }

spec fn Shortfall.is_exact(self, layer: Layer, request: Request) -> Bool {
  every second in @span.from..@span.to {
    every country: Country {
      every outlet: Outlet {
        every day: Int {
          @gaps.any(it => it.has(country, outlet, day))
            == (request.showings.any(it => it.has(country, outlet, day))
              and not layer.permits(second, country, outlet, day))
        }
      }
    }
  }
}

pub fn find(layer: Layer, request: Request) -> List<Shortfall> {
  claim every second: Int {
    result.any(it => it.span.has(second))
      == (layer.is_at(second) and not clearance.is_permitted_at(layer, request, second))
  }

  claim every it in result { it.is_exact(layer, request) }

  clearance.uncleared_spans(layer, request).map(piece => of_piece(layer, request, piece))
}

fn of_piece(layer: Layer, request: Request, piece: Span) -> Shortfall {
  claim result.span == piece
  claim if layer.is_steady(piece) { result.is_exact(layer, request) }

  agreements = layer.counting_at(piece.from).terms()
  Shortfall { span: piece, gaps: rights.missing(agreements, request.showings) }
}

// A country, outlet and day is missing if any of the material's seconds in the window lacks it.
pub fn missing(layer: Layer, request: Request, window: Span) -> List<Showing> {
  claim every country: Country {
    every outlet: Outlet {
      every day: Int {
        result.any(it => it.has(country, outlet, day))
          == (request.showings.any(it => it.has(country, outlet, day))
            and any second in window.from..window.to {
              layer.is_at(second) and not layer.permits(second, country, outlet, day)
            })
      }
    }
  }

  claim every gap in result {
    any it in request.showings { it.country == gap.country and it.outlet == gap.outlet }
  }

  found = find(layer, request)
  gaps = gaps_within(found, request, window)
  prove every country: Country {
    every outlet: Outlet {
      every day: Int {
        is_lacked_within(found, window, country, outlet, day)
          == (request.showings.any(it => it.has(country, outlet, day))
            and any second in window.from..window.to {
              layer.is_at(second) and not layer.permits(second, country, outlet, day)
            })
      }
    }
  } by {
    shortfalls_add_up(found, layer, request, window, country, outlet, day)
  }

  gaps
}

fn gaps_within(found: [Shortfall], request: Request, window: Span) -> List<Showing> {
  claim every country: Country {
    every outlet: Outlet {
      every day: Int {
        if result.any(it => it.has(country, outlet, day)) {
          is_lacked_within(found, window, country, outlet, day)
        } else {
          not is_lacked_within(found, window, country, outlet, day)
            or not request.showings.any(it => it.has(country, outlet, day))
        }
      }
    }
  }

  inside = found.filter(it => it.span.overlaps(window))
  gaps = inside.flat_map(it => it.gaps)
  prove every country: Country {
    every outlet: Outlet {
      every day: Int {
        gaps.any(it => it.has(country, outlet, day))
          == is_lacked_within(found, window, country, outlet, day)
      }
    }
  }

  // The search asks this of every window, and there's seldom more than one to join.
  if inside.size <= 1 { gaps } else { rights.joined(gaps, request.showings) }
}

// How much permission a window lacks, counting a day once for each country and outlet.
pub fn days_within(found: [Shortfall], request: Request, window: Span) -> Int {
  gaps_within(found, request, window).sum(gap => gap.days.count())
}
