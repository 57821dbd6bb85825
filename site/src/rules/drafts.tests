import ./samples { licensed, signed, span }

// Its seconds are 2 and 3, and 6 and 7. The archive has A-0 for it, and A-1 is recorded.
const voice = Layer {
  ..licensed(:voice, 2, 4),
  spans: [span(2, 4), span(6, 8)],
  recorded: [Recorded { ..signed(2, 4, first: 1), is_signed: false }],
}

const good = samples.draft("Ø-9", 3, 9)

fn refusal_of(draft: Draft) -> Refusal? {
  _ = draft.read(samples.clip(9, [voice]), voice) catch refusal { return refusal }
  none
}

test "outer spaces are dropped, of any kind" {
  typed = Draft { ..good, reference: "\u{a0}Ø-9 ", licensor: " Some one\t", from: " 0:03 " }
  recorded = typed.read(samples.clip(9, [voice]), voice)
  expect (recorded.terms.reference, recorded.terms.licensor) == ("Ø-9", "Some one")
  expect recorded.span == span(3, 9)
}

test "a reference has to be one word, and new to the material whatever its case" {
  cases: List<(Text, Refusal?)> = [
    ("A-2", none),
    (" \u{a0}", Refusal.no_reference),
    ("A\u{a0}2", Refusal.spaced_reference),
    ("A\t2", Refusal.spaced_reference),
    (" a-0 ", Refusal.taken_reference),
    ("a-1", Refusal.taken_reference),
  ]
  (reference, expected) = cases[each(0..cases.size)]
  expect refusal_of(Draft { ..good, reference }) == expected
  expect is_same_reference("Ø-9", "ø-9") and not is_same_reference("Ø-9", "O-9")
}

test "no field may be blank, and the days can't run backward" {
  (first, last) = (good.dates.first, good.dates.last)
  expect refusal_of(Draft { ..good, licensor: "  " }) == Refusal.no_licensor
  expect refusal_of(Draft { ..good, countries: [] }) == Refusal.incomplete(:no_country)
  expect refusal_of(Draft { ..good, outlets: [] }) == Refusal.incomplete(:no_outlet)
  expect refusal_of(Draft { ..good, dates: Dates { first, last: none } })
    == Refusal.incomplete(:no_date)
  expect refusal_of(Draft { ..good, dates: Dates { first: last, last: first } })
    == Refusal.incomplete(:backward_dates)
  expect refusal_of(Draft { ..good, dates: Dates { first, last: first } }) is none
}

test "the span has to be in the clip, and hold a second of the material" {
  cases: List<(Text, Text, Refusal?)> = [
    ("0:00", "0:09", none),
    ("4", "7", none),
    ("", "0:09", Refusal.no_seconds),
    ("0:03", "0:03", Refusal.backward_span),
    ("0:07", "0:03", Refusal.backward_span),
    ("0:03", "0:10", Refusal.outside_clip),
    ("0:04", "0:06", Refusal.outside_material),
  ]
  (from, to, expected) = cases[each(0..cases.size)]
  expect refusal_of(Draft { ..good, from, to }) == expected
}

test "a time is minutes and seconds, or just seconds, and nothing else" {
  expect read_second("1:04") == 64 and read_second("64") == 64 and read_second("00:59") == 59
  for text in [
    "0:5", "0:60", "0:005", ":05", "1:", "-1", "+1", "0:-1", "1.5", "0:00:05", "1 :04", "soon",
    "72057594037927936:00", "99999999999999999999",
  ] {
    expect read_second(text) is none
  }
}
