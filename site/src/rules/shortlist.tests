import time { Date }
import ../archive/archive
import ./clips { Layer }
import ./dates { Dates }
import ./rights { Country, Outlet }
import ./samples { licensed, unlicensed }
import ./search { Booking, Search }

fn ids(words: Str, group: Group) -> Text {
  found = find(archive.all, words, search.example.request())
  found.filter(it => it.group() == group).map(it => it.clip.id).join(" ")
}

test "the brief's search sorts the harbor clips into four groups" {
  expect ids("harbor", :ready) == "bergen gothenburg torshavn"
  expect ids("harbor", :if_muted) == "helsinki alesund"
  expect ids("harbor", :near_miss) == "copenhagen stockholm reykjavik oslo aarhus"
  expect ids("harbor", :far_off) == "tromso skagen"
}

test "every word has to match, whatever its case or accents" {
  expect ids("  HARBOUR,  torshavn ", :ready) == "torshavn"
  expect ids("tromso", :far_off) == "tromso"
  expect ids("harbor camel", :ready) == ""
  expect find(archive.all, "", search.example.request()).size == 18
}

test "the brief's own words find its clips, and so does a line copied from a card" {
  expect ids("harbor footage", :ready) == "bergen gothenburg torshavn"
  expect ids("Bergen, Norway · 2019", :ready) == "bergen"
  expect ids("\"old wharf\"", :ready) == "bergen"
  expect ids("black-and-white", :if_muted) == "alesund"
}

test "a hyphen or an apostrophe inside a word may be left out, but a space may not" {
  (words, expected) = each(
    ("timelapse", "abisko"),
    ("aurora timelapse", "abisko"),
    ("time-lapse", "abisko"),
    ("aurora time lapse", "abisko"),
    ("ferrymans reel", "oslo"),
    ("ferryman's reel", "oslo"),
    ("ferryman", "oslo"),
    ("glaciologists", "ilulissat"),
    ("oldwharf", ""),
  )
  expect archive.all.filter(it => matches(it, words)).map(it => it.id).join(" ") == expected
}

const inner_marks: List<Text> = ["", "-", "\u{2010}", "\u{2011}", "'", "’", "\u{2bc}"]

test "a word is found whichever marks join its parts, in the archive or as it's typed" (
  written: [u8; 2],
  typed: [u8; 2],
) {
  [a, b] = written.map(at => inner_marks[Int(at) % inner_marks.size]) else return
  [c, d] = typed.map(at => inner_marks[Int(at) % inner_marks.size]) else return
  name = "Jack{a}ø{b}lantern{b} {a}show"
  plain = samples.clip(9, [])
  clip = each(
    Clip { ..plain, title: name },
    Clip { ..plain, place: name },
    Clip { ..plain, keywords: name },
    Clip { ..plain, layers: [Layer { ..unlicensed(:music, 0, 9), title: name }] },
  )
  expect matches(clip, "jack{c}o{d}lantern") and matches(clip, "jack o lantern show")
  expect not matches(clip, "lanternshow") and not matches(clip, "jack{c}o{d}lanterns")
}

test "every piece of a clip's description finds it, wherever it begins and ends" {
  for clip in archive.all {
    for text in [clip.title, clip.place] + clip.layers.map(it => it.title) {
      for (at, _) in unicode.char_indices(text) {
        expect matches(clip, text[..at].utf8_lossy()) and matches(clip, text[at..].utf8_lossy())
      }
    }
  }
}

const marks: List<Text> =
  "\t \u{a0} , . ; : ! ? - – · / & + ( \" ” »".split(' ').list().map(it => Text(it))

test "any two of a clip's words find it, and the marks around them make no difference" (
  pick: u8,
  chosen: [u8; 2],
  around: [u8; 3],
) {
  clip = archive.all[Int(pick) % archive.all.size]
  shown = "{clip.title} {clip.place} {clip.year} {clip.layers.map(it => it.title).join(" ")}"
  words = shown.split(' ').list()
  picked = chosen.map(at => Text(words[Int(at) % words.size]))
  mark = around.map(at => marks[Int(at) % marks.size])
  typed = mark[0] + picked[0] + mark[1] + picked[1] + mark[2]
  expect matches(clip, typed) and not matches(clip, "{typed}camel")
  for other in archive.all {
    expect matches(other, typed) == picked.all(word => matches(other, word))
  }
}

test "two blockers are a near miss, and three are out of reach unless a window or muting avoids one" {
  two = [unlicensed(:footage, 0, 30), unlicensed(:artwork, 0, 30)]
  sampled = [
    samples.clip(30, two),
    samples.clip(30, two + [unlicensed(:performance, 0, 10)]),
    samples.clip(30, two + [unlicensed(:performance, 0, 11)]),
    samples.clip(30, two + [unlicensed(:voice, 0, 11)]),
  ]
  groups = sampled.map(it => find([it], "", samples.request(20))[0].group())
  expect groups == [:near_miss, :near_miss, :far_off, :near_miss]
}

test "misses go by permissions, then with sound before muted, and then by days missing" {
  (bare, music) = (unlicensed(:footage, 0, 20), unlicensed(:music, 0, 20))
  nearly = Layer { ..bare, agreements: [samples.agreement([:norway], [:tv], 0, 19)] }
  ordered: List<Clip> = [
    samples.clip(20, [nearly]),
    samples.clip(20, [bare]),
    samples.clip(20, [nearly, music, unlicensed(:voice, 0, 20)]),
    samples.clip(20, [bare, music]),
    samples.clip(20, [nearly, Layer { ..nearly, title: "Mural", kind: :artwork }]),
  ]
  expect find(ordered.reversed(), "", samples.request(20)).map(it => it.clip) == ordered
}

// The slow model looks up each country, outlet and calendar day by itself.
fn model_is_licensed(layer: Layer, countries: [Country], outlets: [Outlet], dates: [Date]) -> Bool {
  dates.all(date => {
    day = date.day_number()
    running = layer.agreements.filter(it => it.term.first <= day <= it.term.last)
    countries.all(
      country => outlets.all(
        outlet => running.any(it => it.countries.has(country) and it.outlets.has(outlet))
      )
    )
  })
}

fn model_longest(clip: Clip, unlicensed: [Layer]) -> Int {
  var longest = 0, run = 0
  for second in 0..clip.length {
    here = clip.layers.filter(layer => layer.spans.any(span => span.from <= second < span.to))
    is_clear = here.any(it => it.kind == :footage) and not here.any(it => unlicensed.has(it))
    run = if is_clear { run + 1 } else { 0 }
    longest = max(longest, run)
  }

  longest
}

type DayCount = Int where 0 <= it <= 400
type Seconds = Int where 1 <= it <= 60

test "verdicts on the archive agree with a day-by-day model" (
  pick: u8,
  countries: [Country; 2],
  outlets: [Outlet; 2],
  wait: DayCount,
  run: DayCount,
  seconds: Seconds,
) {
  clip = archive.all[Int(pick) % archive.all.size]
  first = Date.from_day_number(Date { year: 2027, month: 1, day: 1 }.day_number() + wait)
  last = Date.from_day_number(first.day_number() + run)
  bookings = outlets.map(outlet => Booking { outlet })
  asked = Search {
    words: "",
    seconds: "{seconds}",
    countries,
    bookings,
    dates: Dates { first, last },
  }

  unlicensed =
    clip.layers.filter(it => not model_is_licensed(it, countries, outlets, first.through(last)))
  with_sound = model_longest(clip, unlicensed)
  muted =
    model_longest(clip, unlicensed.filter(it => it.kind is :footage | :artwork | :performance))
  match verdicts.judge(clip, asked.request()) {
    :ready(span) => expect span.length() == with_sound and with_sound >= seconds
    :if_muted(span) => expect span.length() == muted and with_sound < seconds <= muted
    else => expect muted < seconds
  }
}
