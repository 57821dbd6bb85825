// The code counts blockers by their shortfalls, and the claims count the layers themselves.
part of verdicts

proof fn shortfalls_are_counted(
  by_layer: [List<Shortfall>],
  layers: [Layer],
  request: Request,
  sound: Sound,
  window: Span,
) {
  require by_layer.size == layers.size
  require every i, layer in layers {
    is_short_within(by_layer[i], window) == blocks(layer, request, sound, window)
  }

  claim by_layer.count(found => is_short_within(found, window))
    == layers.count(layer => blocks(layer, request, sound, window))

  if layers.size > 0 {
    last = layers.size - 1
    shortfalls_are_counted(by_layer[..last], layers[..last], request, sound, window)
  }
}
