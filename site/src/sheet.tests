import ./address
import ./archive/archive
import ./helpers/tables { sheet_cells, sheet_rows }
import ./rules/clips { Sound }
import ./rules/samples { Second, signed, span }
import ./rules/spans { Span }

const findings: List<Text> = ["Cut", "Material", "Agreements", "Missing"]
const timed_findings: List<Text> = ["In", "Out", "Cut", "Material", "Agreements", "Missing"]

fn archived(id: Str) -> Clip { archive.find(id) else panic("no such clip") }

fn asked_by(link: Str) -> Request { address.read(link).request() }

// The sheet's rows for one cut with its sound.
fn lines(
  clip: Clip,
  seconds: Span,
  request: Request,
  columns: [Text] = findings,
  has_spare: Bool = false,
) -> List<Text> {
  cut = Cut { clip_id: clip.id, span: seconds, sound: :kept }
  sheet_rows(write([(clip, cut)], request, has_spare), columns)
}

test "several countries and outlets cite each agreement that they need, once" {
  expect lines(archived("gothenburg"), span(12, 40), asked_by("/")) == [
    "Cleared|Cranes at work|GB-201 GB-202 GB-203 GB-204|",
    "Cleared|Steel Lullaby|MUS-24 MUS-25 MUS-28|",
  ]
}

test "an agreement is cited for its first day or its last, and not for the day beyond" {
  (dates, cited) = each(
    ("2027-10-15_2027-10-15", "GB-203"),
    ("2027-10-15_2027-10-16", "GB-203 GB-204"),
    ("2027-10-16_2027-10-16", "GB-204"),
  )
  request = asked_by("/?in=IS&on=streaming&dates={dates}")
  expect lines(archived("gothenburg"), span(12, 40), request)
    == ["Cleared|Cranes at work|{cited}|", "Cleared|Steel Lullaby|MUS-25|"]
}

test "one outlet's dates don't bring in another outlet's agreement" {
  request = asked_by("/?in=FI&on=tv.streaming_2027-03-01_2027-03-31")
  expect lines(archived("gothenburg"), span(12, 40), request)
    == ["Cleared|Cranes at work|GB-202 GB-203|", "Cleared|Steel Lullaby|MUS-24 MUS-25|"]
}

test "a one-day gap is given beside the agreements that leave it" {
  expect lines(archived("copenhagen"), span(0, 20), asked_by("/?in=NO.DK")) == [
    "NOT CLEARED|Canal tracking shot|CP-301 CP-302 CP-303|"
      + "One day short: streaming in Norway and Denmark on 1 Sep 2027.",
    "NOT CLEARED|Café chatter|OWN-1|",
  ]
}

test "the whole file has its headings, and its times can't be taken for minutes" {
  cut = Cut { clip_id: "bergen", span: span(54, 64), sound: :muted }
  expect write([(archived("bergen"), cut)], asked_by("/?in=NO&on=tv"))
    == "\u{feff}Clip,In,Out,Sound,Cut,For,Material,Agreements,Missing\r\n"
      + "Morning at the old wharf,00:00:54,00:01:04,muted,Cleared,"
      + "television in Norway from 1 Mar 2027 to 29 Feb 2028,Wharf from the water,OWN-1,\r\n"
}

test "a drawn cut's sheet agrees with a day-by-day model" (
  layers: samples.DrawnLayers,
  a: Second,
  b: Second,
  sound: Sound,
) {
  (clip, request) = (samples.drawn_clip(layers), samples.wide_request(5))
  (from, to) = (min(a, b), max(a, b) + 1)

  // Each row has its material, the agreements that it cites, and whether anything is missing.
  var expected = List<(Text, Text, Bool)>(), logged = Set<Int>()
  for layer in clip.layers {
    (start, end) = (max(from, layer.spans[0].from), min(to, layer.spans[0].to))
    if start >= end or sound == :muted and layer.kind is :music | :voice | :ambience { continue }

    var by_day = List<List<Text>>()
    for second in start..end {
      if layer.kind == :footage { logged.add(second) }
      by_day += samples.references_by_day(layer, request, second)
    }

    on_file = layer.agreements.map(it => (it.reference, ""))
      + layer.recorded.map(it => (it.terms.reference, " (recorded here)"))
    cited = on_file.filter(it => by_day.any(day => day.has(it.0))).map(it => "{it.0}{it.1}")
    expected.push((layer.title, cited.join(" "), by_day.any(day => day.is_empty())))
  }

  if logged.size < to - from { expected.push(("Unlogged seconds", "", true)) }
  standing = if expected.any(row => row.2) { "NOT CLEARED" } else { "Cleared" }

  cut = Cut { clip_id: clip.id, span: span(from, to), sound }
  file = write([(clip, cut)], request)
  cells = sheet_cells(file, ["Material", "Agreements", "Missing"])
  expect cells.map(row => (row[0], row[1], row[2] != "")) == expected
  expect sheet_rows(file, ["Cut"]).all(it => it == standing)
}

test "however far a cut runs past its clip, it lists the same material as if it stopped there" (
  pick: u8,
  start: u8,
  excess: u32,
) {
  clip = archive.all[Int(pick) % archive.all.size]
  from = Size(start) % clip.length
  far = clip.length + 1 + 1_000_000 * Size(excess)
  material = lines(clip, span(from, clip.length), asked_by("/"))
    .filter(line => not line.contains("Unlogged seconds"))
    .map(line => line.replace("Cleared|", "NOT CLEARED|"))
  expect lines(clip, span(from, far), asked_by("/"))
    == material + ["NOT CLEARED|Unlogged seconds||No permission is on record."]
}

test "a recorded agreement isn't cited for seconds of the cut that its material isn't in" {
  voice = Layer {
    ..samples.licensed(:voice, 0, 2),
    spans: [span(0, 2), span(6, 9)],
    recorded: [samples.signed(2, 9, first: 1), samples.signed(1, 2, first: 2)],
  }

  clip = samples.clip(9, [samples.licensed(:footage, 0, 9), voice])
  (to, cited) =
    each((6, "A-0 A-2 (recorded here)"), (7, "A-0 A-1 (recorded here) A-2 (recorded here)"))
  expect lines(clip, span(0, to), samples.request(1), ["Agreements"])[1] == cited
}

test "material that's only in the spare seconds gets a row, with its agreements" {
  (clip, request) = (archived("geiranger"), asked_by("/"))
  expect lines(clip, span(0, 20), request, timed_findings) == [
    "00:00:00|00:00:20|Cleared|Down the fjord|OWN-1|",
    "00:00:00|00:00:20|Cleared|Waterfalls|OWN-1|",
  ]
  expect lines(clip, span(0, 20), request, timed_findings, has_spare: true) == [
    "00:00:00|00:00:22|Cleared|Down the fjord|OWN-1|",
    "00:00:00|00:00:22|Cleared|Poem, read aloud|ACT-22 ACT-27|",
    "00:00:00|00:00:22|Cleared|Waterfalls|OWN-1|",
  ]
}

test "a recorded agreement that only a spare second relies on is cited" {
  recorded = [signed(3, 6, first: 1), signed(6, 7, first: 2), signed(8, 9, first: 3)]
  clip = samples.clip(9, [Layer { ..samples.unlicensed(:footage, 0, 9), recorded }])
  expect lines(clip, span(3, 6), samples.request(1), timed_findings)
    == ["00:00:03|00:00:06|Cleared|footage 0|A-1 (recorded here)|"]
  expect lines(clip, span(3, 6), samples.request(1), timed_findings, has_spare: true)
    == ["00:00:03|00:00:07|Cleared|footage 0|A-1 (recorded here) A-2 (recorded here)|"]
}
