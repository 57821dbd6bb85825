// Recording an agreement clears just what it's for, and removing it takes back just that.
part of harms

// Whatever is recorded, a cleared second has real paper for each country, outlet and day.
pub proof fn a_record_clears_only_what_was_signed_for(
  clip: Clip,
  kept: Register,
  request: Request,
  sound: Sound,
  cut: Span,
  layer: Layer,
  second: Int,
  showing: Showing,
  day: Int,
) {
  require clearance.is_cleared(kept.attach(clip), request, sound, cut)
  require clip.layers.has(layer) and layer.is_aired(sound) and layer.is_at(second)
  require cut.has(second) and request.showings.has(showing) and showing.days.has(day)
  claim (any it in layer.agreements {
    not it.has_short_year() and it.permits(showing.country, showing.outlet, day)
  })
    or any it in kept.entries {
      it.recorded.is_signed
        and (it.clip_id, it.material) == (clip.id, layer.title)
        and it.recorded.span.from <= second < it.recorded.span.to
        and it.recorded.terms.countries.has(showing.country)
        and it.recorded.terms.outlets.has(showing.outlet)
        and it.recorded.terms.term.first <= day <= it.recorded.terms.term.last
    }

  attached = kept.attach(clip)
  prove clearance.may_air(attached, request, sound, second)
  prove every i, it in clip.layers {
    if it == layer {
      attached.layers[i].permits(second, showing.country, showing.outlet, day)
    }
  }
}

pub proof fn recording_blocks_nothing(
  clip: Clip,
  before: Register,
  after: Register,
  request: Request,
  sound: Sound,
  cut: Span,
) {
  require every it in before.entries { after.entries.has(it) }
  require clearance.is_cleared(before.attach(clip), request, sound, cut)
  claim clearance.is_cleared(after.attach(clip), request, sound, cut)

  (less, more) = (before.attach(clip), after.attach(clip))
  prove every i in 0..clip.layers.size {
    every second: Int {
      if clearance.is_permitted_at(less.layers[i], request, second) {
        clearance.is_permitted_at(more.layers[i], request, second)
      }
    }
  } by {
    more_paper_permits_more(less.layers[i], more.layers[i], request, second)
  }

  prove every second in cut.from..cut.to { clearance.may_air(more, request, sound, second) }
}

// Every answer is worked out from the clips, and these are just as they'd have been without it.
pub proof fn removing_leaves_no_trace(
  clip: Clip,
  kept: Register,
  never_had: Register,
  place: Size,
) {
  require place < kept.entries.size
  require never_had.entries == kept.entries[..place] + kept.entries[place + 1..]
  require not never_had.entries.has(kept.entries[place])
  claim kept.without(kept.entries[place]).attach(clip) == never_had.attach(clip)
}
