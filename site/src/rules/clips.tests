import ./days { Days }
import ./samples { agreement, signed, span, unlicensed }

const short_year = Agreement {
  ..agreement([:norway], [:tv], 9, 50),
  term: Days { first: -709_393, last: 50 },
}

fn references(take found: Counting) -> Text { found.terms().map(it => it.reference).join(" ") }

test "an agreement counts unless it's unsigned or has a short year, and the archive's come first" {
  layer = Layer {
    ..unlicensed(:voice, 0, 2),
    spans: [span(0, 2), span(6, 9)],
    agreements: [short_year, agreement([:norway], [:tv], 0, 50)],
    recorded: [
      signed(2, 9, first: 1),
      Recorded { ..signed(0, 9, first: 2), is_signed: false },
      Recorded { ..signed(0, 9), terms: short_year },
      signed(1, 2, first: 3),
    ],
  }

  expect references(layer.counting()) == "A-0 A-1 A-3"
  expect references(layer.counting_at(6)) == "A-0 A-1"

  // A-1 is for some of this window, but the material isn't in those seconds.
  expect references(layer.counting_within(span(0, 6))) == "A-0 A-3"
}

test "a signed agreement with a short year is still a signed record" {
  layer = Layer {
    ..unlicensed(:voice, 0, 2),
    recorded: [Recorded { ..signed(0, 2), terms: short_year }],
  }

  expect layer.has_signed_record() and references(layer.counting()) == ""
}
