// Nothing is offered to air without the permission for it.
part of harms

// Whether the stretch that the shortlist offers would put this material in front of an audience.
spec fn is_offered(clip: Clip, request: Request, layer: Layer) -> Bool {
  match verdicts.judge(clip, request) {
    :ready(span) => layer.is_within(span)
    :if_muted(span) => layer.is_within(span) and layer.kind is :footage | :artwork | :performance
    else => false
  }
}

pub proof fn nothing_is_offered_without_paperwork(clip: Clip, request: Request, layer: Layer) {
  require clip.layers.has(layer) and layer.agreements.is_empty()
  require every it in layer.recorded { not it.is_signed }
  claim not is_offered(clip, request, layer)

  showing = request.showings[0]
  nothing_is_offered_across_a_lapse(clip, request, layer, showing, showing.days.first)
}

// One wanted day on which each agreement has either ended or not begun is enough.
pub proof fn nothing_is_offered_across_a_lapse(
  clip: Clip,
  request: Request,
  layer: Layer,
  showing: Showing,
  day: Int,
) {
  require clip.layers.has(layer) and request.showings.has(showing)
  require showing.days.first <= day <= showing.days.last
  require every it in layer.agreements { it.term.last < day or day < it.term.first }
  require every it in layer.recorded {
    not it.is_signed or it.terms.term.last < day or day < it.terms.term.first
  }

  claim not is_offered(clip, request, layer)

  prove every second: Int {
    not layer.permits(second, showing.country, showing.outlet, day)
  }

  offered_only_if_permitted(clip, request, layer)
}

pub proof fn nothing_is_offered_where_nobody_agreed(
  clip: Clip,
  request: Request,
  layer: Layer,
  showing: Showing,
) {
  require clip.layers.has(layer) and request.showings.has(showing)
  require every it in layer.agreements {
    not it.countries.has(showing.country) or not it.outlets.has(showing.outlet)
  }

  require every it in layer.recorded {
    not it.is_signed
      or not it.terms.countries.has(showing.country)
      or not it.terms.outlets.has(showing.outlet)
  }

  claim not is_offered(clip, request, layer)

  prove every second: Int {
    not layer.permits(second, showing.country, showing.outlet, showing.days.first)
  }

  offered_only_if_permitted(clip, request, layer)
}

// Adding a country, an outlet or some days can't make a blocker go away.
pub proof fn asking_for_more_never_clears_more(
  clip: Clip,
  less: Request,
  more: Request,
  sound: Sound,
  span: Span,
) {
  require every small in less.showings {
    any large in more.showings {
      (large.country, large.outlet) == (small.country, small.outlet)
        and large.days.first <= small.days.first
        and small.days.last <= large.days.last
    }
  }

  claim if clearance.is_cleared(clip, more, sound, span) {
    clearance.is_cleared(clip, less, sound, span)
  }
}
