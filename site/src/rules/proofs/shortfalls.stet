// The code goes through a layer's shortfalls, and the claims go through its seconds.
part of shortfalls

spec fn is_lacked_within(
  found: [Shortfall],
  window: Span,
  country: Country,
  outlet: Outlet,
  day: Int,
) -> Bool {
  any it in found {
    it.span.overlaps(window) and it.gaps.any(gap => gap.has(country, outlet, day))
  }
}

proof fn shortfalls_add_up(
  found: [Shortfall],
  layer: Layer,
  request: Request,
  window: Span,
  country: Country,
  outlet: Outlet,
  day: Int,
) {
  require every second: Int {
    found.any(it => it.span.has(second))
      == (layer.is_at(second) and not clearance.is_permitted_at(layer, request, second))
  }

  require every it in found { it.is_exact(layer, request) }
  claim is_lacked_within(found, window, country, outlet, day)
    == (request.showings.any(it => it.has(country, outlet, day))
      and any second in window.from..window.to {
        layer.is_at(second) and not layer.permits(second, country, outlet, day)
      })
}
