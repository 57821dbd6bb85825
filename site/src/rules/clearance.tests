import ./clips { Recorded }
import ./samples { clip, licensed, request, signed, span, unlicensed }

// "#" is cleared, "m" is cleared if muted, and "." is blocked.
fn picture(sample: Clip) -> Text {
  standings(sample, request(1)).map(standing => ["#", "m", "."][Int(standing)]).join("")
}

test "uncleared material blocks its own seconds and no others" {
  expect picture(clip(8, [licensed(:footage, 0, 8), unlicensed(:artwork, 2, 5)])) == "##...###"
}

test "muting frees what's only heard, and nothing that's seen" {
  layers = [
    licensed(:footage, 0, 7),
    unlicensed(:music, 0, 1),
    unlicensed(:voice, 1, 2),
    unlicensed(:ambience, 2, 4),
    unlicensed(:performance, 3, 5),
    unlicensed(:footage, 5, 6),
  ]
  expect picture(clip(7, layers)) == "mmm...#"
}

test "seconds with no footage logged aren't cleared" {
  expect picture(clip(5, [licensed(:footage, 0, 2), licensed(:music, 0, 4)])) == "##..."
  expect picture(clip(2, [])) == ".."
}

test "material that comes back blocks each time" {
  chorus = Layer { ..unlicensed(:music, 1, 2), spans: [span(5, 6), span(1, 2)] }
  sample = clip(7, [licensed(:footage, 0, 7), chorus])
  expect picture(sample) == "#m###m#"
  expect longest_stretch(sample, request(1), :kept) == span(2, 5)
  expect longest_stretch(sample, request(1), :muted) == span(0, 7)
}

test "a span that runs past the clip's end isn't cleared" {
  sample = clip(5, [licensed(:footage, 0, 9)])
  expect is_cleared(sample, request(1), :kept, span(0, 5))
  expect not is_cleared(sample, request(1), :kept, span(0, 6))
}

fn bought(recorded: [Recorded]) -> Clip {
  clip(8, [Layer { ..unlicensed(:footage, 0, 8), recorded }])
}

test "a recorded agreement clears its own seconds, and only once it's signed" {
  expect picture(bought([signed(2, 5)])) == "..###..."
  expect picture(bought([Recorded { ..signed(2, 5), is_signed: false }])) == "........"
}

test "recorded agreements piece together by seconds and by days, and one second is a gap" {
  expect picture(bought([signed(4, 7), signed(0, 4)])) == "#######."
  expect picture(bought([signed(0, 3), signed(4, 8)])) == "###.####"
  expect picture(bought([signed(0, 5, last: 14), signed(3, 8, first: 15)])) == "...##..."
}
