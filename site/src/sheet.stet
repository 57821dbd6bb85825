// The clearance sheet: a row for each piece of material in each cut, for the rights department.
import csv
import ./rules/clearance { Request }
import ./rules/clips { Clip, Layer }
import ./rules/cuts { Cut }
import ./wording

const headings: List<Text> = [
  "Clip", "In", "Out", "Sound", "Cut", "For", "Material", "Agreements", "Missing",
]

pub fn write(entries: [(Clip?, Cut)], request: Request, has_spare: Bool = false) -> Text {
  var out = csv.Writer.for_people(',')
  out.write_row(headings)
  for (source, kept) in entries {
    // Spare seconds may be aired, so the material and agreements go by the wider times too.
    cut = if has_spare { kept.with_spare(source, request) } else { kept }
    about = cut_cells(source, cut, request)
    clip = source else {
      out.write_row(about + ["", "", "This clip is no longer in the archive."])
      continue
    }

    for layer in cut.material(clip) {
      out.write_row((copy about) + layer_cells(layer, cut, request))
    }

    if not clip.has_footage_throughout(cut.span) {
      out.write_row(about + ["Unlogged seconds", "", "No permission is on record."])
    }
  }

  // Excel needs this mark to read the Nordic letters.
  "\u{feff}{out.take_text()}"
}

fn cut_cells(source: Clip?, cut: Cut, request: Request) -> List<Text> {
  standing = if cut.is_cleared(source, request) { "Cleared" } else { "NOT CLEARED" }
  purpose = wording.showings(request.showings).join("; ")
  [
    wording.clip_name(source, cut),
    with_hours(cut.span.from),
    with_hours(cut.span.to),
    cut.sound.name,
    standing,
    purpose,
  ]
}

// A spreadsheet would read 0:14 as fourteen minutes.
fn with_hours(second: Int) -> Text { "00:{wording.timecode(second).pad_start(5, fill: '0')}" }

fn layer_cells(layer: Layer, cut: Cut, request: Request) -> List<Text> {
  cited = cut.cited(layer, request)

  // The rights department wouldn't find a recorded one in the archive.
  references = cited.agreements.map(it => it.reference)
    + cited.recorded.map(it => "{it.terms.reference} (recorded here)")
  [layer.title, references.join(" "), wording.shortfall(layer, request, cut.span).join(" ")]
}
