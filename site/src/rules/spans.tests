fn marks(picture: Str) -> List<Bool> { picture.bytes.map(byte => byte == '#') }

test "runs are found at the start, in the middle and at the end" {
  expect runs(marks("##.#..###"))
    == [Span { from: 0, to: 2 }, Span { from: 3, to: 4 }, Span { from: 6, to: 9 }]
  expect runs(marks("...")).is_empty()
}

test "the earlier of two equal runs is the longest" {
  expect longest(marks("#.##.##")) == Span { from: 2, to: 4 }
  expect longest(marks("..")) is none
  expect longest([]) is none
}

test "runs hold just the marked seconds, and never touch" (seconds: List<Bool>) {
  found = runs(seconds)
  for second, mark in seconds { expect found.any(run => run.has(second)) == mark }
  for i in 1..found.size { expect found[i - 1].to < found[i].from }
}
