// Runs of whole seconds within a clip.

// As in an editing suite, `from` is the first second that's in it and `to` is the first that's not.
pub data Span { from: Size, to: Size } where from < to

// This is none if it would hold no seconds.
pub fn Span.between(start: Int, end: Int) -> Span? {
  (from, to) = (try Size.of(start), try Size.of(end))
  if from < to { Span { from, to } } else { none }
}

pub fn Span.has(self, second: Int) -> Bool { @from <= second < @to }

pub fn Span.overlaps(self, other: Span) -> Bool {
  claim result == any second in other.from..other.to { @has(second) }

  first_shared = max(@from, other.from)
  @has(first_shared) and other.has(first_shared)
}

pub fn Span.shared_with(self, other: Span) -> Span? {
  claim every second: Int {
    (result is some(shared) and shared.has(second)) == (@has(second) and other.has(second))
  }

  Span.between(max(@from, other.from), min(@to, other.to))
}

pub fn Span.length(self) -> Size {
  // Other claims measure with this, so it's tied to the seconds that are really in the span.
  claim @has(@from + result - 1) and not @has(@from + result)

  @to - @from
}

pub fn Span.is_all(self, marks: [Bool]) -> Bool {
  claim result == (@to <= marks.size and every second in @from..@to { marks[second] })

  @to <= marks.size and marks[@from..@to].all(mark => mark)
}

// Takes in up to `most` marked seconds at each end, and never skips one that isn't marked.
pub fn Span.widened(self, marks: [Bool], most: Size) -> Span {
  var from = @from, to = @to
  while @from - from < most and marks.get(from - 1) == true { from -= 1 }
  while to - @to < most and marks.get(to) == true { to += 1 }
  Span { from, to }
}

// Each unbroken run of seconds that have the same mark, in order.
pub fn runs<T: Equal + Copy>(marks: [T]) -> List<(Span, T)> {
  var found = List<(Span, T)>(), from: Size = 0
  for second, mark in marks {
    to = second + 1
    if to < marks.size and marks[to] == mark { continue }
    found.push((Span { from, to }, mark))
    from = to
  }

  found
}

// The longest unbroken run of marked seconds, or the earliest if several are as long.
pub fn longest(marks: [Bool]) -> Span? {
  claim if result is some(best) { best.is_all(marks) }
  claim every other: Span {
    if other.is_all(marks) { other.length() <= length_of(result) }
  }

  var best: Span? = none, from: Size = 0
  for second, mark in marks {
    // `from` is where the run that reaches this second began.
    invariant from <= second and (from == 0 or not marks[from - 1])
    invariant every earlier in from..second { marks[earlier] }

    if not mark {
      from = second + 1
    } else if second + 1 - from > length_of(best) {
      best = Span { from, to: second + 1 }
    }
  }

  best
}

pub fn length_of(span: Span?) -> Size { span?.length() else 0 }
