import ./samples { Second, request, showing, signed, span, unlicensed }

test "a window lacks what any of the material's seconds there lacks, in whole runs of days" {
  recorded = [signed(0, 4, first: 13), signed(4, 8, last: 12), signed(4, 8, first: 16)]
  layer = Layer { ..unlicensed(:footage, 0, 8), recorded }
  expect missing(layer, request(1), span(0, 4)) == [showing(:norway, :tv, 10, 12)]
  expect missing(layer, request(1), span(4, 20)) == [showing(:norway, :tv, 13, 15)]
  expect missing(layer, request(1), span(3, 5)) == [showing(:norway, :tv, 10, 15)]
}

test "seconds that the material isn't in lack nothing" {
  layer = Layer {
    ..unlicensed(:voice, 0, 2),
    spans: [span(0, 2), span(5, 8)],
    recorded: [signed(1, 2), signed(5, 6)],
  }

  expect missing(layer, request(1), span(1, 6)).is_empty()
  expect missing(layer, request(1), span(1, 7)) == request(1).showings
}

test "each missing day is given once and in order, as a walk through the seconds finds them" (
  drawn: samples.DrawnLayer,
  ends: (Second, Second),
) {
  (layer, window) = (samples.drawn_clip([drawn]).layers[1], samples.drawn_span(ends))
  wanted = samples.wide_request(1)
  var lacking = Set<Int>()
  for second in window.from..window.to {
    if not layer.spans.any(it => it.from <= second < it.to) { continue }
    for place, references in samples.references_by_day(layer, wanted, second) {
      if references.is_empty() { lacking.add(place) }
    }
  }

  asked = day_by_day(wanted.showings)
  expect day_by_day(missing(layer, wanted, window))
    == lacking.keys().sorted().map(place => asked[place])
}

fn day_by_day(showings: [Showing]) -> List<(Country, Outlet, Int)> {
  showings.flat_map(
    it => List.filled_by(it.days.count(), i => (it.country, it.outlet, it.days.first + i))
  )
}
