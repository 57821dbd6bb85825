// Which seconds of a clip may be aired.
import ./clips { Clip, Layer, Length, Sound }
import ./rights { Showing }
import ./spans { Span }

// A request for no showings would clear everything, so there can't be one.
pub data Request { showings: List<Showing>, seconds: Length } where not showings.is_empty()

// The brief's rule. A second in which no footage has been logged still shows something, and that
// has no recorded permission.
pub spec fn may_air(clip: Clip, request: Request, sound: Sound, second: Int) -> Bool {
  (any layer in clip.layers {
    layer.kind == :footage and reaches_audience(layer, sound, second)
  })
    and every layer in clip.layers {
      if reaches_audience(layer, sound, second) { is_permitted_at(layer, request, second) }
    }
}

pub spec fn is_permitted_at(layer: Layer, request: Request, second: Int) -> Bool {
  every showing in request.showings {
    every day in showing.days.first..=showing.days.last {
      layer.permits(second, showing.country, showing.outlet, day)
    }
  }
}

pub spec fn reaches_audience(layer: Layer, sound: Sound, second: Int) -> Bool {
  (any span in layer.spans { span.from <= second < span.to })
    and not (sound == :muted and layer.kind is :music | :voice | :ambience)
}

pub spec fn may_air_all(clip: Clip, request: Request, sound: Sound, span: Span) -> Bool {
  span.to <= clip.length
    and every second in span.from..span.to { may_air(clip, request, sound, second) }
}

// The seconds of a layer that lack some permission.
pub fn uncleared_spans(layer: Layer, request: Request) -> List<Span> {
  claim every second: Int {
    result.any(span => span.has(second))
      == (layer.is_at(second) and not is_permitted_at(layer, request, second))
  }

  claim every span in result { layer.is_steady(span) }

  pieces = layer.pieces()
  prove every piece in pieces {
    every second in piece.from..piece.to {
      is_permitted_at(layer, request, second) == is_permitted_at(layer, request, piece.from)
    }
  }

  pieces.filter(piece => not is_second_permitted(layer, request, piece.from))
}

fn is_second_permitted(layer: Layer, request: Request, second: Int) -> Bool {
  claim result == is_permitted_at(layer, request, second)

  rights.covers_all(layer.counting_at(second).terms(), request.showings)
}

pub fn is_uncleared_within(layer: Layer, request: Request, window: Span) -> Bool {
  claim result == any second in window.from..window.to {
    layer.is_at(second) and not is_permitted_at(layer, request, second)
  }

  uncleared_spans(layer, request).any(span => span.overlaps(window))
}

// Says of each second of the clip whether it's cleared.
pub fn cleared_seconds(clip: Clip, request: Request, sound: Sound) -> List<Bool> {
  claim result.size == clip.length
  claim every second in 0..clip.length { result[second] == may_air(clip, request, sound, second) }

  uncleared =
    clip.layers.filter(it => it.is_aired(sound)).flat_map(it => uncleared_spans(it, request))
  prove every second: Int {
    uncleared.any(span => span.has(second)) == any layer in clip.layers {
      reaches_audience(layer, sound, second) and not is_permitted_at(layer, request, second)
    }
  }

  List.filled_by(
    clip.length,
    second => clip.has_footage_at(second) and not uncleared.any(span => span.has(second)),
  )
}

pub fn is_cleared(clip: Clip, request: Request, sound: Sound, span: Span) -> Bool {
  claim result == may_air_all(clip, request, sound, span)

  span.is_all(cleared_seconds(clip, request, sound))
}

pub fn longest_stretch(clip: Clip, request: Request, sound: Sound) -> Span? {
  claim if result is some(best) { may_air_all(clip, request, sound, best) }
  claim every other: Span {
    if may_air_all(clip, request, sound, other) { other.length() <= spans.length_of(result) }
  }

  spans.longest(cleared_seconds(clip, request, sound))
}

pub table Standing | label: Str {
  cleared          | "Cleared"
  if_muted         | "Cleared if muted"
  blocked          | "Not cleared"
}

// What a clip's timeline shows for each second.
pub fn standings(clip: Clip, request: Request) -> List<Standing> {
  claim result.size == clip.length
  claim every second in 0..clip.length {
    (result[second] == :cleared) == may_air(clip, request, :kept, second)
      and (result[second] == :blocked) == not may_air(clip, request, :muted, second)
  }

  with_sound = cleared_seconds(clip, request, :kept)
  muted = cleared_seconds(clip, request, :muted)
  List.filled_by(clip.length, second => if with_sound[second] {
    Standing.cleared
  } else if muted[second] {
    :if_muted
  } else {
    :blocked
  })
}
