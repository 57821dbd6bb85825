// A clip, and the overlapping material that it's made of.
import ./rights { Agreement, Country, Outlet }
import ./spans { Span }

// Someone who performs on camera can still be seen when the sound is off.
pub table Kind | label: Str              | is_seen: Bool {
  footage      | "Footage"               | true
  artwork      | "Artwork in shot"       | true
  performance  | "Performance on camera" | true
  music        | "Music"                 | false
  voice        | "Voice off camera"      | false
  ambience     | "Location sound"        | false
}

pub type Sound = kept | muted

// An agreement that the producer has recorded. Unlike the archive's, it's for just some seconds.
pub data Recorded { terms: Agreement, span: Span, is_signed: Bool }

pub spec fn Recorded.permits(
  self,
  second: Int,
  country: Country,
  outlet: Outlet,
  day: Int,
) -> Bool {
  @is_signed
    and not @terms.has_short_year()
    and @span.from <= second < @span.to
    and @terms.permits(country, outlet, day)
}

// One piece of material, with the seconds that it's in. `agreements` are the archive's own, and
// `recorded` are the producer's, oldest first. Both are all that's on file, whether it counts or
// not.
pub data Layer {
  key title: Text,
  kind: Kind,
  spans: List<Span>,
  agreements: List<Agreement>,
  recorded: List<Recorded> = [],
}

// The rule for one second of it on one day, which the claims measure the code against.
pub spec fn Layer.permits(self, second: Int, country: Country, outlet: Outlet, day: Int) -> Bool {
  (any it in @agreements { not it.has_short_year() and it.permits(country, outlet, day) })
    or any it in @recorded { it.permits(second, country, outlet, day) }
}

// Whether the producer has a signed agreement for it, even one that doesn't count.
pub fn Layer.has_signed_record(self) -> Bool { @recorded.any(it => it.is_signed) }

// Some of a layer's agreements that count, which means that they can clear something.
pub data Counting { archived: List<Agreement>, recorded: List<Recorded> }

// The archive's come first.
pub fn Counting.terms(take self) -> List<Agreement> { @archived + @recorded.map(it => it.terms) }

// This alone decides what counts: no agreement with a short year, and no unsigned one. `is_for`
// picks among the recorded ones by their seconds, and the archive's are for every second.
fn Layer.counting_where(self, is_for: fn(Span) -> Bool) -> Counting {
  Counting {
    archived: @agreements.filter(it => not it.has_short_year()),
    recorded: @recorded.filter(
      it => it.is_signed and not it.terms.has_short_year() and is_for(it.span)
    ),
  }
}

pub fn Layer.counting(self) -> Counting { @counting_where(_ => true) }

// Those that are for some of its seconds in a window.
pub fn Layer.counting_within(self, window: Span) -> Counting {
  @counting_where(span => span.shared_with(window) is some(shared) and @is_within(shared))
}

pub fn Layer.counting_at(self, second: Int) -> Counting {
  claim every country: Country {
    every outlet: Outlet {
      every day: Int {
        rights.is_permitted(result.terms(), country, outlet, day)
          == @permits(second, country, outlet, day)
      }
    }
  }

  @counting_where(span => span.has(second))
}

// Whether no recorded agreement begins or ends inside the piece.
pub spec fn Layer.is_steady(self, piece: Span) -> Bool {
  every it in @recorded {
    not (piece.from < it.span.from < piece.to) and not (piece.from < it.span.to < piece.to)
  }
}

// Its seconds, divided so that the first second of each piece can speak for the rest.
pub fn Layer.pieces(self) -> List<Span> {
  claim every second: Int { result.any(piece => piece.has(second)) == @is_at(second) }
  claim every piece in result { @is_steady(piece) }

  @spans.flat_map(span => @pieces_of(span))
}

fn Layer.pieces_of(self, span: Span) -> List<Span> {
  claim every second: Int { result.any(piece => piece.has(second)) == span.has(second) }
  claim every piece in result { @is_steady(piece) }

  var found = List<Span>(), from = span.from
  while from < span.to {
    var to = span.to
    for it in @recorded {
      if from < it.span.from < to { to = it.span.from }
      if from < it.span.to < to { to = it.span.to }
    }

    found.push(Span { from, to })
    from = to
  }

  found
}

pub fn Layer.is_at(self, second: Int) -> Bool { @spans.any(span => span.has(second)) }

pub fn Layer.is_within(self, window: Span) -> Bool {
  claim result == any second in window.from..window.to { @is_at(second) }

  // A saved cut can be of any length, so this mustn't go through its seconds.
  for span in @spans {
    first_shared = max(span.from, window.from)
    if window.has(first_shared) and @is_at(first_shared) { return true }
  }

  false
}

pub fn Layer.spans_within(self, window: Span) -> List<Span> {
  claim every second: Int {
    result.any(span => span.has(second)) == (@is_at(second) and window.has(second))
  }

  @spans.filter_map(span => span.shared_with(window))
}

// Whether the audience gets it.
pub fn Layer.is_aired(self, sound: Sound) -> Bool { sound == :kept or @kind.is_seen }

pub type Length = Size where it >= 1

pub data Clip {
  key id: Text,
  title: Text,
  place: Text,
  year: Int,
  keywords: Text,
  length: Length,
  layers: List<Layer>,
}

pub fn Clip.has_footage_at(self, second: Int) -> Bool {
  claim result == any layer in @layers {
    layer.kind == :footage and any span in layer.spans { span.from <= second < span.to }
  }

  @layers.any(layer => layer.kind == :footage and layer.is_at(second))
}

pub fn Clip.has_footage_throughout(self, span: Span) -> Bool {
  claim result
    == (span.to <= @length and every second in span.from..span.to { @has_footage_at(second) })

  for second in span.from..span.to {
    if not @has_footage_at(second) { return false }
  }

  span.to <= @length
}
