// The code counts blockers among the uncleared layers, and the claims count them among all layers.
part of verdicts

proof fn uncleared_layers_are_counted(clip: Clip, request: Request, sound: Sound, window: Span) {
  spec uncleared = clip.layers.filter(layer => clearance.is_uncleared(layer, request, sound))
  claim uncleared.count(layer => layer.is_within(window))
    == blocker_count(clip, request, sound, window)

  count_of_filter(
    clip.layers,
    layer => clearance.is_uncleared(layer, request, sound),
    layer => layer.is_within(window),
    layer => blocks(layer, request, sound, window),
  )
}

proof fn count_of_filter(
  layers: [Layer],
  first: fn(Layer) -> Bool,
  second: fn(Layer) -> Bool,
  both: fn(Layer) -> Bool,
) {
  require every layer in layers { both(layer) == (first(layer) and second(layer)) }
  claim layers.filter(first).count(second) == layers.count(both)
}

proof fn pairs_are_counted(pairs: [(Layer, Int)], layers: [Layer], window: Span) {
  require pairs.size == layers.size and every i, layer in layers { pairs[i].0 == layer }
  claim pairs.count(((layer, _)) => layer.is_within(window))
    == layers.count(layer => layer.is_within(window))

  if layers.size > 0 {
    pairs_are_counted(pairs[..pairs.size - 1], layers[..layers.size - 1], window)
  }
}
