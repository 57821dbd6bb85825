import ./samples { Second, clip, licensed, request, signed, span, unlicensed }

fn spared(sample: Clip, from: Size, to: Size, sound: Sound = :kept) -> Span {
  Cut { clip_id: sample.id, span: span(from, to), sound }.with_spare(sample, request(1)).span
}

test "each end gets two spare seconds, or as many as the clip has" {
  // The footage is logged past the clip's end.
  sample = clip(10, [licensed(:footage, 0, 20)])
  expect spared(sample, 4, 6) == span(2, 8)
  expect spared(sample, 1, 6) == span(0, 8)
  expect spared(sample, 4, 9) == span(2, 10)
  expect spared(sample, 0, 10) == span(0, 10)
}

test "spare seconds stop at one that isn't cleared, even if the next is" {
  sample =
    clip(12, [licensed(:footage, 0, 12), unlicensed(:artwork, 2, 3), unlicensed(:artwork, 9, 10)])
  expect spared(sample, 3, 9) == span(3, 9)
  expect spared(sample, 4, 8) == span(3, 9)
  expect spared(sample, 3, 6) == span(3, 8)
}

test "a second with no footage logged isn't spare" {
  expect spared(clip(12, [licensed(:footage, 3, 8)]), 4, 8) == span(3, 8)
}

test "a muted cut's spare seconds get past what's only heard, and not past what's seen" {
  layers = [licensed(:footage, 0, 12), unlicensed(:music, 0, 4), unlicensed(:performance, 9, 12)]
  expect spared(clip(12, layers), 4, 8) == span(4, 9)
  expect spared(clip(12, layers), 4, 8, sound: :muted) == span(2, 9)
}

test "a recorded agreement frees just its own seconds, and only once it's signed" {
  recorded = [signed(3, 8), Recorded { ..signed(8, 12), is_signed: false }]
  expect spared(clip(12, [Layer { ..unlicensed(:footage, 0, 12), recorded }]), 4, 8) == span(3, 8)
}

test "a cut that's blocked, runs past its clip or has no clip gets no spare seconds" {
  sample = clip(12, [licensed(:footage, 0, 12), unlicensed(:artwork, 4, 5)])
  expect spared(sample, 3, 6) == span(3, 6)
  expect spared(sample, 8, 9_000_000_000_000) == span(8, 9_000_000_000_000)
  cut = Cut { clip_id: "gone", span: span(5, 25), sound: :muted }
  expect cut.with_spare(none, request(1)) == cut
}

test "a drawn cut gets the widest times that a day-by-day model clears" (
  layers: samples.DrawnLayers,
  ends: (Second, Second),
  sound: Sound,
) {
  (sample, wanted) = (samples.drawn_clip(layers), samples.wide_request(5))
  cut = Cut { clip_id: sample.id, span: samples.drawn_span(ends), sound }
  var cleared = Set<Int>()
  for second in 0..sample.length {
    aired = sample.layers.filter(
      it => it.spans[0].from <= second < it.spans[0].to
        and not (sound == :muted and it.kind is :music | :voice | :ambience)
    )
    by_day = aired.flat_map(it => samples.references_by_day(it, wanted, second))
    if aired.any(it => it.kind == :footage) and by_day.all(day => not day.is_empty()) {
      cleared.add(second)
    }
  }

  var widest = cut.span
  for before in 0..=2 {
    for after in 0..=2 {
      wider = Span.between(cut.span.from - before, cut.span.to + after) else continue
      seconds = List.filled_by(wider.length(), i => wider.from + i)
      if seconds.all(it => cleared.has(it)) and wider.length() > widest.length() { widest = wider }
    }
  }

  expect cut.with_spare(sample, wanted) == Cut { ..cut, span: widest }
}
