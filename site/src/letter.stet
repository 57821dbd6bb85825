// A letter that asks for just the permission that's missing.
import ./rules/clearance { Request }
import ./rules/clips { Clip, Layer }
import ./rules/rights
import ./wording

pub fn write(clip: Clip, layer: Layer, request: Request) -> Text {
  lacking = wording.showings(rights.missing(layer.agreements, request.showings))
  times = wording.series(layer.spans.map(wording.span))
  on_record = layer.agreements.map(it => "{it.reference} ({it.licensor})")
  """
    Hello,

    We would like to use “{layer.title}”, which is at {times} in our archive clip “{clip.title}”.

    We need permission for:
    {lacking.map(line => "- {line}").join("\n")}

    Agreements on record: {if on_record.is_empty() { "none" } else { on_record.join(", ") }}.

    Could you grant this, or tell us who can?
    """
}
