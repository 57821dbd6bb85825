import ./samples { licensed, signed, span }

// Its seconds are 2 and 3, and 6 and 7. The archive has A-0 for it, and A-1 is recorded.
const voice = Layer {
  ..licensed(:voice, 2, 4),
  spans: [span(2, 4), span(6, 8)],
  recorded: [Recorded { ..signed(2, 4, first: 1), is_signed: false }],
}

const good = samples.draft("Ø-9", 3, 9)

fn outcome(draft: Draft) -> Text {
  _ = draft.read(samples.clip(9, [voice]), voice) catch refusal { return refusal.name }
  "accepted"
}

test "outer spaces are dropped, of any kind" {
  typed = Draft { ..good, reference: "\u{a0}Ø-9 ", licensor: " Some one\t", from: " 0:03 " }
  recorded = typed.read(samples.clip(9, [voice]), voice)
  expect (recorded.terms.reference, recorded.terms.licensor) == ("Ø-9", "Some one")
  expect recorded.span == span(3, 9)
}

test "a reference has to be one word, and new to the material whatever its case" {
  (reference, expected) = each(
    ("A-2", "accepted"),
    (" \u{a0}", "no_reference"),
    ("A\u{a0}2", "spaced_reference"),
    ("A\t2", "spaced_reference"),
    (" a-0 ", "taken_reference"),
    ("a-1", "taken_reference"),
  )
  expect outcome(Draft { ..good, reference }) == expected
  expect is_same_reference("Ø-9", "ø-9") and not is_same_reference("Ø-9", "O-9")
}

test "no field may be blank, and the days can't run backward" {
  (first, last) = (good.dates.first, good.dates.last)
  expect outcome(Draft { ..good, licensor: "  " }) == "no_licensor"
  expect outcome(Draft { ..good, countries: [] }) == "no_country"
  expect outcome(Draft { ..good, outlets: [] }) == "no_outlet"
  expect outcome(Draft { ..good, dates: Dates { first, last: none } }) == "no_date"
  expect outcome(Draft { ..good, dates: Dates { first: last, last: first } }) == "backward_dates"
  expect outcome(Draft { ..good, dates: Dates { first, last: first } }) == "accepted"
}

test "the span has to be in the clip, and hold a second of the material" {
  (from, to, expected) = each(
    ("0:00", "0:09", "accepted"),
    ("4", "7", "accepted"),
    ("", "0:09", "no_seconds"),
    ("0:03", "0:03", "backward_span"),
    ("0:07", "0:03", "backward_span"),
    ("0:03", "0:10", "outside_clip"),
    ("0:04", "0:06", "outside_material"),
  )
  expect outcome(Draft { ..good, from, to }) == expected
}

test "a time is minutes and seconds, or just seconds, and nothing else" {
  expect read_second("1:04") == 64 and read_second("64") == 64 and read_second("00:59") == 59
  for text in [
    "0:5", "0:60", "0:005", ":05", "1:", "-1", "+1", "0:-1", "1.5", "0:00:05", "1 :04", "soon",
    "72057594037927936:00", "99999999999999999999",
  ] {
    expect read_second(text) is none
  }
}
