import ./samples { agreement, clip, licensed, request, span, unlicensed }

test "a stretch of exactly the wanted length is enough" {
  sample = clip(30, [licensed(:footage, 0, 30), unlicensed(:music, 0, 10)])
  expect judge(sample, request(20)) == :ready(span(10, 30))
  expect judge(sample, request(21)) == :if_muted(span(0, 30))
  expect judge(sample, request(31)) == :too_short
}

test "cleared seconds on both sides of a blocker don't add up" {
  mural = unlicensed(:artwork, 15, 16)
  sample = clip(31, [licensed(:footage, 0, 31), mural])
  expect judge(sample, request(20))
    == :blocked(Miss { window: span(0, 20), sound: :kept, blockers: [mural] })
}

test "a miss is the window with the fewest blockers, and names only those" {
  last = unlicensed(:performance, 25, 35)
  layers = [licensed(:footage, 0, 40), unlicensed(:artwork, 0, 12), unlicensed(:music, 5, 14), last]
  expect closest_miss(clip(40, layers), request(20), :kept)
    == Miss { window: span(14, 34), sound: :kept, blockers: [last] }
}

test "between two single blockers, the one that lacks fewer days is named" {
  nearly = Layer {
    ..unlicensed(:footage, 20, 40),
    agreements: [agreement([:norway], [:tv], 0, 19)],
  }

  sample = clip(40, [unlicensed(:footage, 0, 20), nearly])
  expect closest_miss(sample, request(20), :kept)
    == Miss { window: span(20, 40), sound: :kept, blockers: [nearly] }
  expect closest_miss(sample, request(20), :kept)?.days_short(request(20)) == 1
}

test "one blocker that lacks every day beats two that each lack one" {
  nearly = [agreement([:norway], [:tv], 0, 19)]
  lone = unlicensed(:footage, 20, 40)
  layers = [
    Layer { ..unlicensed(:footage, 0, 20), agreements: nearly },
    Layer { ..unlicensed(:artwork, 0, 20), agreements: nearly },
    lone,
  ]
  expect closest_miss(clip(40, layers), request(20), :kept)
    == Miss { window: span(20, 40), sound: :kept, blockers: [lone] }
}

test "a window never takes in seconds that nobody logged" {
  sample = clip(40, [licensed(:footage, 0, 19), licensed(:footage, 21, 40)])
  expect judge(sample, request(20)) == :too_short
}

test "a miss is muted if that saves a permission, and not if it only saves days" {
  nearly = Layer { ..unlicensed(:footage, 0, 20), agreements: [agreement([:norway], [:tv], 0, 19)] }
  lone = unlicensed(:footage, 20, 40)
  expect judge(clip(40, [nearly, lone, unlicensed(:music, 0, 20)]), request(20))
    == :blocked(Miss { window: span(20, 40), sound: :kept, blockers: [lone] })
  expect judge(clip(40, [nearly, lone, unlicensed(:music, 0, 21)]), request(20))
    == :blocked(Miss { window: span(0, 20), sound: :muted, blockers: [nearly] })
}

// The slow model goes through each window second by second. For the best one, it gives the number
// of blockers, the days that they lack, its first second and their titles.
fn model_miss(sample: Clip, wanted: Request, sound: Sound) -> (Int, Int, Int, List<Text>)? {
  var costs = List<(Int, Int, Int, List<Text>)>()
  for from in 0..=sample.length - wanted.seconds {
    var days_missing = Map<Text, Set<Int>>(), logged = Set<Int>()
    for second in from..from + wanted.seconds {
      for layer in sample.layers {
        if not layer.spans.any(it => it.from <= second < it.to) { continue }
        if sound == :muted and layer.kind is :music | :voice | :ambience { continue }
        if layer.kind == :footage { logged.add(second) }
        for day, references in samples.references_by_day(layer, wanted, second) {
          if references.is_empty() { days_missing.get_or_insert(layer.title, Set<Int>()).add(day) }
        }
      }
    }

    if logged.size == wanted.seconds {
      costs.push(
        (
          days_missing.size,
          days_missing.values().sum(it => it.size),
          from,
          days_missing.keys().sorted(),
        )
      )
    }
  }

  costs.min()
}

fn summary(miss: Miss, wanted: Request) -> (Int, Int, Int, List<Text>) {
  titles = miss.blockers.map(it => it.title).sorted()
  (titles.size, miss.days_short(wanted), miss.window.from, titles)
}

type Wanted = Size where 1 <= it <= 12

test "a miss has the fewest blockers, then the fewest days missing, and then comes first" (
  layers: samples.DrawnLayers,
  seconds: Wanted,
) {
  (sample, wanted) = (samples.drawn_clip(layers), samples.wide_request(seconds))
  for sound in Sound.all {
    expect closest_miss(sample, wanted, sound).map(miss => summary(miss, wanted))
      == model_miss(sample, wanted, sound)
  }
}

test "a drawn clip's miss is muted just when the model finds fewer blockers that way" (
  layers: samples.DrawnLayers,
) {
  sample = samples.drawn_clip(layers)
  for seconds in 1..=12 {
    wanted = samples.wide_request(seconds)
    :blocked(miss) = judge(sample, wanted) else continue
    with_sound = model_miss(sample, wanted, :kept) else panic("no window")
    muted = model_miss(sample, wanted, :muted) else panic("no window")
    expect (miss.sound, summary(miss, wanted))
      == if muted.0 < with_sound.0 { (Sound.muted, muted) } else { (Sound.kept, with_sound) }
  }
}
