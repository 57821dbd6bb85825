// A clip, and the overlapping material that it's made of.
import ./rights { Agreement }
import ./spans { Span }

// Someone who performs on camera can still be seen when the sound is off.
pub table Kind | label: Str              | is_seen: Bool {
  footage      | "Footage"               | true
  artwork      | "Artwork in shot"       | true
  performance  | "Performance on camera" | true
  music        | "Music"                 | false
  voice        | "Voice off camera"      | false
  ambience     | "Location sound"        | false
}

pub type Sound = kept | muted

// One piece of material, with the seconds that it's in and every agreement recorded for it.
pub data Layer { key title: Text, kind: Kind, spans: List<Span>, agreements: List<Agreement> }

pub fn Layer.is_at(self, second: Int) -> Bool { @spans.any(span => span.has(second)) }

pub fn Layer.is_within(self, window: Span) -> Bool {
  claim result == any second in window.from..window.to { @is_at(second) }

  // A saved cut can be of any length, so this mustn't go through its seconds.
  for span in @spans {
    first_shared = max(span.from, window.from)
    if window.has(first_shared) and @is_at(first_shared) { return true }
  }

  false
}

// Whether the audience gets it.
pub fn Layer.is_aired(self, sound: Sound) -> Bool { sound == :kept or @kind.is_seen }

pub type Length = Size where it >= 1

pub data Clip {
  key id: Text,
  title: Text,
  place: Text,
  year: Int,
  keywords: Text,
  length: Length,
  layers: List<Layer>,
}

pub fn Clip.has_footage_at(self, second: Int) -> Bool {
  claim result == any layer in @layers {
    layer.kind == :footage and any span in layer.spans { span.from <= second < span.to }
  }

  @layers.any(layer => layer.kind == :footage and layer.is_at(second))
}

pub fn Clip.has_footage_throughout(self, span: Span) -> Bool {
  claim result
    == (span.to <= @length and every second in span.from..span.to { @has_footage_at(second) })

  for second in span.from..span.to {
    if not @has_footage_at(second) { return false }
  }

  span.to <= @length
}
