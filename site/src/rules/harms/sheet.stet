// The clearance sheet leaves out nothing that a cut rests on.
part of harms

// The rights department, who look up only what the sheet lists, find a cleared cut cleared.
pub proof fn the_sheet_is_enough_to_clear_a_cut(
  clip: Clip,
  request: Request,
  cut: Cut,
  listed: Clip,
) {
  spec material = cut.material(clip)

  require listed.length == clip.length and listed.layers.size == material.size
  require every i, layer in material {
    cut.cited(layer, request) returns _ and listed.layers[i] == cut.cited(layer, request)
  }

  require cut.is_cleared(clip, request)

  claim cut.is_cleared(listed, request)

  prove every second in cut.span.from..cut.span.to {
    clearance.may_air(listed, request, cut.sound, second)
  }
}
