import ./samples { agreement, clip, licensed, request, span, unlicensed }

test "a stretch of exactly the wanted length is enough" {
  sample = clip(30, [licensed(:footage, 0, 30), unlicensed(:music, 0, 10)])
  expect judge(sample, request(20)) == :ready(span(10, 30))
  expect judge(sample, request(21)) == :if_muted(span(0, 30))
  expect judge(sample, request(31)) == :too_short
}

test "cleared seconds on both sides of a blocker don't add up" {
  mural = unlicensed(:artwork, 15, 16)
  sample = clip(31, [licensed(:footage, 0, 31), mural])
  expect judge(sample, request(20)) == :blocked(Miss { window: span(0, 20), blockers: [mural] })
}

test "a miss is the window with the fewest blockers, and names only those" {
  last = unlicensed(:performance, 25, 35)
  layers = [licensed(:footage, 0, 40), unlicensed(:artwork, 0, 12), unlicensed(:music, 5, 14), last]
  expect closest_miss(clip(40, layers), request(20))
    == Miss { window: span(14, 34), blockers: [last] }
}

test "between two single blockers, the one that lacks fewer days is named" {
  nearly = Layer {
    ..unlicensed(:footage, 20, 40),
    agreements: [agreement([:norway], [:tv], 0, 19)],
  }

  sample = clip(40, [unlicensed(:footage, 0, 20), nearly])
  expect closest_miss(sample, request(20)) == Miss { window: span(20, 40), blockers: [nearly] }
  expect days_short(nearly, request(20)) == 1
}

test "a window never takes in seconds that nobody logged" {
  sample = clip(40, [licensed(:footage, 0, 19), licensed(:footage, 21, 40)])
  expect judge(sample, request(20)) == :too_short
}
