// The lemmas behind the promises in harms/.
part of harms

proof fn more_paper_permits_more(less: Layer, more: Layer, request: Request, second: Int) {
  require less.agreements == more.agreements and every it in less.recorded { more.recorded.has(it) }
  claim if clearance.is_permitted_at(less, request, second) {
    clearance.is_permitted_at(more, request, second)
  }
}

proof fn offered_only_if_permitted(clip: Clip, request: Request, layer: Layer) {
  require clip.layers.has(layer)
  claim if is_offered(clip, request, layer) {
    any second: Int { clearance.is_permitted_at(layer, request, second) }
  }
}

proof fn at_most_two(layers: [Layer], passes: fn(Layer) -> Bool, one: Int, other: Int) {
  require every i, layer in layers { i == one or i == other or not passes(layer) }
  claim layers.count(passes) <= Int(0 <= one < layers.size) + Int(0 <= other < layers.size)

  if layers.size > 0 { at_most_two(layers[..layers.size - 1], passes, one, other) }
}
