// A letter that asks for just the permission that's missing, and the answer that it hopes for.
import ./rules/clearance { Request }
import ./rules/clips { Clip, Layer }
import ./rules/dates { Dates }
import ./rules/drafts { Draft }
import ./rules/shortfalls
import ./rules/spans { Span }
import ./wording

pub fn write(clip: Clip, layer: Layer, request: Request, window: Span) -> Text {
  lacking = wording.showings(shortfalls.missing(layer, request, window))
  times = wording.times(layer.spans_within(window))
  on_record = layer.counting().terms().map(it => "{it.reference} ({it.licensor})")
  """
    Hello,

    We would like to use “{layer.title}”, which is at {times} in our archive clip “{clip.title}”.

    We need permission for:
    {lacking.map(line => "- {line}").join("\n")}

    Agreements on record: {if on_record.is_empty() { "none" } else { on_record.join(", ") }}.

    Could you grant this, or tell us who can?
    """
}

// An unsigned agreement for the letter's seconds, and for the first thing that it asks for.
pub fn expected_answer(layer: Layer, request: Request, window: Span) -> Draft {
  edges = layer.spans_within(window).flat_map(span => [span.from, span.to])
  (some(from), some(to)) = (edges.min(), edges.max()) else panic("the layer is in its window")
  blank = Draft { from: wording.timecode(from), to: wording.timecode(to) }
  asked = wording.bundles(shortfalls.missing(layer, request, window)).first() else return blank
  Draft { ..blank, countries: asked.countries, outlets: asked.outlets, dates: Dates.of(asked.days) }
}
