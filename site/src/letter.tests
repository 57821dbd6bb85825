import ./rules/clips { Recorded }
import ./rules/samples { signed, span, unlicensed }

test "the letter asks for what its seconds lack, and leaves out what's unsigned" {
  recorded = [signed(2, 4, first: 11), Recorded { ..signed(0, 9), is_signed: false }]
  layer = Layer { ..unlicensed(:music, 0, 9), recorded }
  text = write(samples.clip(9, [layer]), layer, samples.request(1), span(2, 4))
  expect text.lines().filter(line => line != "")[1..5] == [
    "We would like to use “music 0”, which is at 0:02–0:04 in our archive clip “Test”.",
    "We need permission for:",
    "- television in Norway on 11 Jan 1970",
    "Agreements on record: A-11 (Someone).",
  ]
}
