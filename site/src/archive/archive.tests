test "each clip has its own id, and each of its layers has its own title" {
  for clip in all {
    expect find(clip.id) == clip
    expect Set.of(clip.layers.map(layer => layer.title)).size == clip.layers.size
  }

  expect find("atlantis") is none
}

test "every layer lies inside its clip" {
  for clip in all {
    expect clip.layers.all(layer => layer.spans.all(span => span.to <= clip.length))
  }
}

test "a reference always means the same agreement" {
  agreements = all.flat_map(clip => clip.layers.flat_map(layer => layer.agreements))
  by_reference = Map.of(agreements, it => (it.reference, it))
  for agreement in agreements { expect by_reference.get(agreement.reference) == agreement }
}
