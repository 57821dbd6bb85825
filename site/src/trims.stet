// How a clip's handles and sound are set, and the name that this has in a link.
import widgets/range_slider { Range }
import ./rules/clips { Clip, Layer, Sound }
import ./rules/cuts { Cut }
import ./rules/spans { Span }

// Unlike a cut, it may hold no seconds.
pub data Trim { range: Range, sound: Sound }

pub fn of_span(span: Span, sound: Sound) -> Trim {
  Trim { range: Range { low: span.from, high: span.to }, sound }
}

pub fn of_cut(cut: Cut) -> Trim { of_span(cut.span, cut.sound) }

pub fn Trim.span(self) -> Span? { Span.between(@range.low, @range.high) }

pub fn Trim.cut(self, clip: Clip) -> Cut? {
  Cut { clip_id: clip.id, span: try @span(), sound: @sound }
}

// The seconds that a layer's permissions go by: the trim's, or the whole clip's if the layer isn't
// in the trim. Muting makes no difference.
pub fn Trim.window_for(self, clip: Clip, layer: Layer) -> Span {
  if @span() is some(span) and layer.is_within(span) { return span }
  Span { from: 0, to: clip.length }
}

// Gives a name such as "14_46_muted_bergen". The clip comes last, so that a link that's cut off
// can't open another cut.
pub fn write_page(clip: Clip, trim: Trim) -> Text {
  "{trim.range.low}_{trim.range.high}_{trim.sound.name}_{clip.id}"
}

// A clip's id by itself has no trim.
pub fn read_page(page: Str, archive: [Clip]) -> (Clip, Trim?)? {
  if archive.first_where(it => it.id == page) is some(clip) { return (clip, none) }
  [from, to, sound, id] = page.split('_').list() else return none
  clip = try archive.first_where(it => it.id == id)
  (low, high) = (try from.to_int(), try to.to_int())
  if not (0 <= low <= high <= clip.length) { return none }
  (clip, Trim { range: Range { low, high }, sound: try Sound.from_name(sound) })
}
