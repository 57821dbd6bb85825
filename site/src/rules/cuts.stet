// A piece of a clip that the producer has picked.
import ./clearance { Request, is_permitted_at, may_air, may_air_all }
import ./clips { Clip, Layer, Recorded, Sound }
import ./rights { Agreement }
import ./spans { Span }
import ./verdicts { Verdict }

pub data Cut { clip_id: Text, span: Span, sound: Sound }

// The cut that a clip's card is about, or else the whole clip.
pub fn suggest(clip: Clip, request: read Request?) -> Cut {
  claim result.clip_id == clip.id and result.span.to <= clip.length

  // A shortlisted clip opens on a cut that can be used, and is muted only if it has to be.
  claim if request is some(wanted) and verdicts.has_stretch(clip, wanted, :muted) {
    result.span.length() >= wanted.seconds
      and may_air_all(clip, wanted, result.sound, result.span)
      and (result.sound == :kept) == verdicts.has_stretch(clip, wanted, :kept)
  }

  // A miss opens on the very cut that its blockers were counted for.
  claim if request is some(wanted) and verdicts.judge(clip, wanted) is :blocked(miss) {
    result.span == miss.window and result.sound == miss.sound
  }

  verdict = request.map(it => verdicts.judge(clip, it)) else Verdict.too_short
  span = verdict.span() else Span { from: 0, to: clip.length }
  Cut { clip_id: clip.id, span, sound: verdict.sound() }
}

// All that the audience would see or hear in it.
pub fn Cut.material(self, clip: Clip) -> List<Layer> {
  claim every layer: Layer {
    result.has(layer)
      == (clip.layers.has(layer) and any second in @span.from..@span.to {
        clearance.reaches_audience(layer, @sound, second)
      })
  }

  clip.layers.filter(layer => layer.is_aired(@sound) and layer.is_within(@span))
}

// A piece of the cut's material, with only the agreements that the sheet cites for it.
pub fn Cut.cited(self, layer: Layer, request: Request) -> Layer {
  claim result == Layer { ..layer, agreements: result.agreements, recorded: result.recorded }
  claim every it: Agreement {
    result.agreements.has(it)
      == (layer.agreements.has(it) and not it.has_short_year() and any showing in request.showings {
        any day in showing.days.first..=showing.days.last {
          it.permits(showing.country, showing.outlet, day)
        }
      })
  }

  claim every it: Recorded {
    result.recorded.has(it)
      == (layer.recorded.has(it) and any second in @span.from..@span.to {
        layer.is_at(second) and any showing in request.showings {
          any day in showing.days.first..=showing.days.last {
            it.permits(second, showing.country, showing.outlet, day)
          }
        }
      })
  }

  // Someone who looks up only these finds all that the full file would permit in the cut.
  claim every second in @span.from..@span.to {
    if layer.is_at(second) {
      is_permitted_at(result, request, second) == is_permitted_at(layer, request, second)
    }
  }

  counting = layer.counting_within(@span)
  Layer {
    ..layer,
    agreements: rights.relied_on(counting.archived, request.showings),
    recorded: counting.recorded.filter(it => it.terms.permits_some(request.showings)),
  }
}

pub type Fitness = usable | short | blocked

pub fn Cut.fitness(self, clip: Clip, request: Request) -> Fitness {
  claim (result == :blocked) == not may_air_all(clip, request, @sound, @span)
  claim if result != :blocked {
    (result == :usable) == (@span.to - @span.from >= request.seconds)
  }

  if not clearance.is_cleared(clip, request, @sound, @span) { return :blocked }
  if @span.length() < request.seconds { :short } else { :usable }
}

// `source` is none if the cut's clip has left the archive, and then nothing clears it.
pub fn Cut.is_cleared(self, source: Clip?, request: Request) -> Bool {
  claim result == (source is some(clip) and may_air_all(clip, request, @sound, @span))

  source is some(clip) and @fitness(clip, request) != :blocked
}

const max_spare = 2

// The cut with its spare seconds for dissolves. The editor may air those, so each end stops at the
// first second that isn't cleared.
pub fn Cut.with_spare(self, source: Clip?, request: Request) -> Cut {
  claim result.clip_id == @clip_id and result.sound == @sound
  claim @span.from - 2 <= result.span.from <= @span.from
  claim @span.to <= result.span.to <= @span.to + 2
  claim if not @is_cleared(source, request) { result == self }

  // A cleared cut stays cleared and in its clip, and an end gets fewer than two only if it has to.
  claim if source is some(clip) and may_air_all(clip, request, @sound, @span) {
    may_air_all(clip, request, @sound, result.span)
      and (result.span.from == @span.from - 2
        or not may_air(clip, request, @sound, result.span.from - 1))
      and (result.span.to == min(@span.to + 2, clip.length)
        or not may_air(clip, request, @sound, result.span.to))
  }

  clip = source else return self
  cleared = clearance.cleared_seconds(clip, request, @sound)
  if not @span.is_all(cleared) { return self }
  Cut { ..self, span: @span.widened(cleared, max_spare) }
}
