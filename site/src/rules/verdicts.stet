// Whether a clip has a long enough cleared stretch, and if not, what's in the way.
import ./clearance { Request, may_air_all }
import ./clips { Clip, Layer, Sound }
import ./shortfalls { Shortfall }
import ./spans { Span }

// A window of the wanted length, and the material that stops it from airing with that sound.
pub data Miss { window: Span, sound: Sound, blockers: List<Layer> }

pub type Verdict =
  | ready(Span)
  | if_muted(Span)
  | blocked(Miss)
  // No permission would help, since there isn't enough logged footage in one piece.
  | too_short

// The part of the clip that the verdict is about.
pub fn Verdict.span(self) -> Span? {
  match self {
    :ready(span) | :if_muted(span) => span
    :blocked(miss) => miss.window
    :too_short => none
  }
}

// Whether that part would air with its sound or muted.
pub fn Verdict.sound(self) -> Sound {
  match self {
    :ready(_) | :too_short => :kept
    :if_muted(_) => :muted
    :blocked(miss) => miss.sound
  }
}

pub spec fn has_stretch(clip: Clip, request: Request, sound: Sound) -> Bool {
  any span: Span {
    span.length() >= request.seconds and may_air_all(clip, request, sound, span)
  }
}

spec fn is_unbeaten(clip: Clip, request: Request, sound: Sound, span: Span) -> Bool {
  every other: Span {
    if may_air_all(clip, request, sound, other) { other.length() <= span.length() }
  }
}

// A piece of the wanted length that permissions alone could clear.
pub spec fn is_window(clip: Clip, request: Request, span: Span) -> Bool {
  span.length() == request.seconds and clip.has_footage_throughout(span)
}

spec fn has_window(clip: Clip, request: Request) -> Bool {
  any span: Span { is_window(clip, request, span) }
}

pub fn judge(clip: Clip, request: Request) -> Verdict {
  claim if result is :ready(span) {
    span.length() >= request.seconds and may_air_all(clip, request, :kept, span)
  }

  claim if result is :if_muted(span) {
    span.length() >= request.seconds and may_air_all(clip, request, :muted, span)
  }

  // A card gives its stretch as the longest.
  claim if result is :ready(span) { is_unbeaten(clip, request, :kept, span) }
  claim if result is :if_muted(span) { is_unbeaten(clip, request, :muted, span) }

  // No usable clip is left off the shortlist, or muted for no reason.
  claim if has_stretch(clip, request, :kept) { result is :ready(_) }
  claim if has_stretch(clip, request, :muted) { result is :ready(_) | :if_muted(_) }
  claim if result is :too_short { not has_window(clip, request) }
  claim if result is :blocked(miss) {
    is_explained(clip, request, miss) and not miss.blockers.is_empty()
  }

  claim if result is :blocked(miss) {
    has_fewest_blockers(clip, request, :kept, miss)
      and has_fewest_blockers(clip, request, :muted, miss)
  }

  // A miss gives up its sound only to save a permission.
  claim if result is :blocked(miss) and miss.sound == :muted {
    every other: Span {
      if is_window(clip, request, other) {
        miss.blockers.size < blocker_count(clip, request, :kept, other)
      }
    }
  }

  if clearance.longest_stretch(clip, request, :kept) is some(span)
      and span.length() >= request.seconds {
    return :ready(span)
  }

  if clearance.longest_stretch(clip, request, :muted) is some(span)
      and span.length() >= request.seconds {
    return :if_muted(span)
  }

  with_sound = closest_miss(clip, request, :kept) else return :too_short
  muted = closest_miss(clip, request, :muted) else return :too_short
  :blocked(if muted.blockers.size < with_sound.blockers.size { muted } else { with_sound })
}

pub spec fn blocks(layer: Layer, request: Request, sound: Sound, window: Span) -> Bool {
  any second in window.from..window.to {
    clearance.reaches_audience(layer, sound, second)
      and not clearance.is_permitted_at(layer, request, second)
  }
}

pub spec fn blocker_count(clip: Clip, request: Request, sound: Sound, window: Span) -> Int {
  clip.layers.count(layer => blocks(layer, request, sound, window))
}

// The material that lacks some permission in one of its seconds in a window.
pub fn blockers(clip: Clip, request: Request, sound: Sound, window: Span) -> List<Layer> {
  claim result.size == blocker_count(clip, request, sound, window)
  claim every layer in result {
    clip.layers.has(layer) and blocks(layer, request, sound, window)
  }

  claim every layer in clip.layers {
    if blocks(layer, request, sound, window) { result.has(layer) }
  }

  clip.layers.filter(
    layer => layer.is_aired(sound) and clearance.is_uncleared_within(layer, request, window)
  )
}

spec fn is_explained(clip: Clip, request: Request, miss: Miss) -> Bool {
  is_window(clip, request, miss.window)
    and miss.blockers == blockers(clip, request, miss.sound, miss.window)
}

spec fn has_fewest_blockers(clip: Clip, request: Request, sound: Sound, miss: Miss) -> Bool {
  every other: Span {
    if is_window(clip, request, other) {
      miss.blockers.size <= blocker_count(clip, request, sound, other)
    }
  }
}

// The window that needs the fewest permissions to air with this sound. Of those, it's the one with
// the fewest days missing, and then the earliest.
pub fn closest_miss(clip: Clip, request: Request, sound: Sound) -> Miss? {
  claim if result is some(miss) { miss.sound == sound and is_explained(clip, request, miss) }
  claim if result is some(miss) { has_fewest_blockers(clip, request, sound, miss) }
  claim if result is none { not has_window(clip, request) }
  claim if result is some(miss) and miss.blockers.is_empty() {
    may_air_all(clip, request, sound, miss.window)
  }

  by_layer = clip.layers.map(layer => aired_shortfalls(layer, request, sound))
  prove every candidate: Span {
    by_layer.count(found => is_short_within(found, candidate))
      == blocker_count(clip, request, sound, candidate)
  }

  window = try logged_windows(clip, request).min_by(
    candidate => (
      by_layer.count(found => is_short_within(found, candidate)),
      by_layer.sum(found => shortfalls.days_within(found, request, candidate)),
    )
  )

  Miss { window, sound, blockers: blockers(clip, request, sound, window) }
}

fn aired_shortfalls(layer: Layer, request: Request, sound: Sound) -> List<Shortfall> {
  claim every window: Span {
    is_short_within(result, window) == blocks(layer, request, sound, window)
  }

  prove every second: Int {
    clearance.reaches_audience(layer, sound, second)
      == (layer.is_aired(sound) and layer.is_at(second))
  }

  if layer.is_aired(sound) { shortfalls.find(layer, request) } else { [] }
}

fn is_short_within(found: [Shortfall], window: Span) -> Bool {
  found.any(it => it.span.overlaps(window))
}

fn logged_windows(clip: Clip, request: Request) -> List<Span> {
  claim every span: Span { result.has(span) == is_window(clip, request, span) }

  var windows = List<Span>()
  for to in request.seconds..=clip.length {
    invariant every span: Span {
      windows.has(span) == (span.to < to and is_window(clip, request, span))
    }

    window = Span { from: to - request.seconds, to }
    if clip.has_footage_throughout(window) { windows.push(window) }
  }

  windows
}

// How much permission its blockers lack in its window.
pub fn Miss.days_short(self, request: Request) -> Int {
  @blockers.sum(layer => shortfalls.days_within(shortfalls.find(layer, request), request, @window))
}
