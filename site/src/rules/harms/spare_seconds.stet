// Spare seconds are as safe to air as the cut that they widen.
part of harms

// Whatever the cut, the editor is never handed an extra second that nobody has signed for.
pub proof fn a_spare_second_airs_nothing_without_paper(
  clip: Clip,
  request: Request,
  cut: Cut,
  layer: Layer,
  second: Int,
  showing: Showing,
  day: Int,
) {
  spec wider = cut.with_spare(clip, request)

  require wider.span.has(second) and not cut.span.has(second)
  require clip.layers.has(layer) and layer.is_aired(wider.sound) and layer.is_at(second)
  require request.showings.has(showing) and showing.days.has(day)

  claim layer.permits(second, showing.country, showing.outlet, day)
}

// The list judges the kept cut and the sheet judges the wider one, so the two have to agree.
pub proof fn spare_seconds_change_no_verdict(source: Clip?, request: Request, cut: Cut) {
  claim cut.with_spare(source, request).is_cleared(source, request)
    == cut.is_cleared(source, request)
}
