// A letter that asks for just the permission that's missing.
import ./rules/clearance { Request }
import ./rules/clips { Clip, Layer }
import ./rules/shortfalls
import ./rules/spans { Span }
import ./wording

pub fn write(clip: Clip, layer: Layer, request: Request, window: Span) -> Text {
  lacking = wording.showings(shortfalls.missing(layer, request, window))
  times = wording.times(layer.spans_within(window))
  on_record = (layer.agreements + layer.signed().map(it => it.terms)).map(
    it => "{it.reference} ({it.licensor})"
  )
  """
    Hello,

    We would like to use “{layer.title}”, which is at {times} in our archive clip “{clip.title}”.

    We need permission for:
    {lacking.map(line => "- {line}").join("\n")}

    Agreements on record: {if on_record.is_empty() { "none" } else { on_record.join(", ") }}.

    Could you grant this, or tell us who can?
    """
}
