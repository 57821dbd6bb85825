fn marks(picture: Str) -> List<Bool> { picture.bytes.map(byte => byte == '#') }

test "runs are found at the start, in the middle and at the end" {
  expect runs(marks("##.#..###")).map(((run, mark)) => (Int(run.from), Int(run.to), mark))
    == [(0, 2, true), (2, 3, false), (3, 4, true), (4, 6, false), (6, 9, true)]
  expect runs(marks("...")) == [(Span { from: 0, to: 3 }, false)]
  expect runs(marks("")).is_empty()
}

test "the earlier of two equal runs is the longest" {
  expect longest(marks("#.##.##")) == Span { from: 2, to: 4 }
  expect longest(marks("..")) is none
  expect longest([]) is none
}

test "runs give each second its mark, in order, and no two neighbors are alike" (
  seconds: List<Bool?>,
) {
  found = runs(seconds)
  expect found.flat_map(((run, mark)) => List.filled(run.length(), mark)) == seconds
  expect found.is_empty() or found[0].0.from == 0
  for i in 1..found.size {
    expect found[i - 1].0.to == found[i].0.from and found[i - 1].1 != found[i].1
  }
}
