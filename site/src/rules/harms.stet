// What would get a broadcaster into trouble, said without reference to how clearance is defined.
import time { Date }
import ./clearance { Request }
import ./clips { Clip, Layer, Sound }
import ./cuts { Cut }
import ./dates { Dates }
import ./drafts { Draft }
import ./register { Register }
import ./rights { Agreement, Showing }
import ./search { Search }
import ./shortlist { Finding }
import ./spans { Span }
import ./verdicts

// Whether the stretch that the shortlist offers would put this material in front of an audience.
spec fn is_offered(clip: Clip, request: Request, layer: Layer) -> Bool {
  match verdicts.judge(clip, request) {
    :ready(span) => layer.is_within(span)
    :if_muted(span) => layer.is_within(span) and layer.kind is :footage | :artwork | :performance
    else => false
  }
}

pub proof fn nothing_is_offered_without_paperwork(clip: Clip, request: Request, layer: Layer) {
  require clip.layers.has(layer) and layer.agreements.is_empty()
  require every it in layer.recorded { not it.is_signed }
  claim not is_offered(clip, request, layer)

  showing = request.showings[0]
  nothing_is_offered_across_a_lapse(clip, request, layer, showing, showing.days.first)
}

// One wanted day on which each agreement has either ended or not begun is enough.
pub proof fn nothing_is_offered_across_a_lapse(
  clip: Clip,
  request: Request,
  layer: Layer,
  showing: Showing,
  day: Int,
) {
  require clip.layers.has(layer) and request.showings.has(showing)
  require showing.days.first <= day <= showing.days.last
  require every it in layer.agreements { it.term.last < day or day < it.term.first }
  require every it in layer.recorded {
    not it.is_signed or it.terms.term.last < day or day < it.terms.term.first
  }

  claim not is_offered(clip, request, layer)

  prove every second: Int {
    not layer.permits(second, showing.country, showing.outlet, day)
  }

  offered_only_if_permitted(clip, request, layer)
}

pub proof fn nothing_is_offered_where_nobody_agreed(
  clip: Clip,
  request: Request,
  layer: Layer,
  showing: Showing,
) {
  require clip.layers.has(layer) and request.showings.has(showing)
  require every it in layer.agreements {
    not it.countries.has(showing.country) or not it.outlets.has(showing.outlet)
  }

  require every it in layer.recorded {
    not it.is_signed
      or not it.terms.countries.has(showing.country)
      or not it.terms.outlets.has(showing.outlet)
  }

  claim not is_offered(clip, request, layer)

  prove every second: Int {
    not layer.permits(second, showing.country, showing.outlet, showing.days.first)
  }

  offered_only_if_permitted(clip, request, layer)
}

// Adding a country, an outlet or some days can't make a blocker go away.
pub proof fn asking_for_more_never_clears_more(
  clip: Clip,
  less: Request,
  more: Request,
  sound: Sound,
  span: Span,
) {
  require every small in less.showings {
    any large in more.showings {
      (large.country, large.outlet) == (small.country, small.outlet)
        and large.days.first <= small.days.first
        and small.days.last <= large.days.last
    }
  }

  claim if clearance.is_cleared(clip, more, sound, span) {
    clearance.is_cleared(clip, less, sound, span)
  }
}

// A producer doesn't pass over a clip when all but two pieces of a long enough cut are permitted.
pub proof fn two_letters_are_never_out_of_reach(
  clip: Clip,
  request: Request,
  sound: Sound,
  span: Span,
  one: Int,
  other: Int,
) {
  require span.length() >= request.seconds and clip.has_footage_throughout(span)
  require every i, layer in clip.layers {
    every second in span.from..span.to {
      if i != one and i != other and layer.is_aired(sound) and layer.is_at(second) {
        clearance.is_permitted_at(layer, request, second)
      }
    }
  }

  claim Finding { clip, verdict: verdicts.judge(clip, request) }.group() != :far_off

  window = Span { from: span.from, to: span.from + request.seconds }
  at_most_two(clip.layers, layer => verdicts.blocks(layer, request, sound, window), one, other)
  shortlist.groups_mean_what_they_say(clip, request)
}

// Nor is she sent to ask for a sound that won't be heard.
pub proof fn a_muted_miss_blames_no_sound(clip: Clip, request: Request) {
  claim if verdicts.judge(clip, request) is :blocked(miss) and miss.sound == :muted {
    every layer in miss.blockers { layer.kind is :footage | :artwork | :performance }
  }
}

// Whatever is recorded, a cleared second has real paper for each country, outlet and day.
pub proof fn a_record_clears_only_what_was_signed_for(
  clip: Clip,
  kept: Register,
  request: Request,
  sound: Sound,
  cut: Span,
  layer: Layer,
  second: Int,
  showing: Showing,
  day: Int,
) {
  require clearance.is_cleared(kept.attach(clip), request, sound, cut)
  require clip.layers.has(layer) and layer.is_aired(sound) and layer.is_at(second)
  require cut.has(second) and request.showings.has(showing) and showing.days.has(day)
  claim (any it in layer.agreements {
    not it.has_short_year() and it.permits(showing.country, showing.outlet, day)
  })
    or any it in kept.entries {
      it.recorded.is_signed
        and (it.clip_id, it.material) == (clip.id, layer.title)
        and it.recorded.span.from <= second < it.recorded.span.to
        and it.recorded.terms.countries.has(showing.country)
        and it.recorded.terms.outlets.has(showing.outlet)
        and it.recorded.terms.term.first <= day <= it.recorded.terms.term.last
    }
}

// A year that was typed as 27 would reach back over days that nobody agreed to.
const start_of_1900 = Date { year: 1900, month: 1, day: 1 }.day_number()

spec fn is_before_1900(dates: Dates) -> Bool {
  (dates.first is some(first) and first.year < 1900)
    or (dates.last is some(last) and last.year < 1900)
}

spec fn is_from_1900(agreement: Agreement) -> Bool {
  agreement.term.first >= start_of_1900 and agreement.term.last >= start_of_1900
}

// Nor is a real day, from 1900 on, taken for such a slip.
pub proof fn short_years_end_at_1900(dates: Dates, agreement: Agreement) {
  claim dates.has_short_year() == is_before_1900(dates)
  claim agreement.has_short_year() == not is_from_1900(agreement)
}

pub proof fn no_search_has_a_short_year(asked: Search) {
  claim if asked.request() returns _ {
    not is_before_1900(asked.dates)
      and every it in asked.bookings { not (it.own_dates is some(own) and is_before_1900(own)) }
  }
}

pub proof fn no_short_year_is_recorded(draft: Draft, clip: Clip, layer: Layer) {
  claim if draft.read(clip, layer) returns _ { not is_before_1900(draft.dates) }
}

// However such an agreement came to be on file, every cleared day has another behind it.
pub proof fn a_short_year_clears_nothing(
  clip: Clip,
  request: Request,
  sound: Sound,
  cut: Span,
  layer: Layer,
  second: Int,
  showing: Showing,
  day: Int,
) {
  require clearance.is_cleared(clip, request, sound, cut)
  require clip.layers.has(layer) and layer.is_aired(sound) and layer.is_at(second)
  require cut.has(second) and request.showings.has(showing) and showing.days.has(day)
  claim (any it in layer.agreements {
    is_from_1900(it) and it.permits(showing.country, showing.outlet, day)
  })
    or any it in layer.recorded {
      is_from_1900(it.terms) and it.permits(second, showing.country, showing.outlet, day)
    }
}

pub proof fn a_short_year_is_never_cited(cut: Cut, layer: Layer, request: Request) {
  claim every it in cut.cited(layer, request).agreements { is_from_1900(it) }
  claim every it in cut.cited(layer, request).recorded { is_from_1900(it.terms) }
}

// The letter and the calendar go by these.
pub proof fn a_short_year_never_counts(layer: Layer, window: Span) {
  claim every it in layer.counting().terms() { is_from_1900(it) }
  claim every it in layer.counting_within(window).terms() { is_from_1900(it) }
}

pub proof fn recording_blocks_nothing(
  clip: Clip,
  before: Register,
  after: Register,
  request: Request,
  sound: Sound,
  cut: Span,
) {
  require every it in before.entries { after.entries.has(it) }
  require clearance.is_cleared(before.attach(clip), request, sound, cut)
  claim clearance.is_cleared(after.attach(clip), request, sound, cut)

  (less, more) = (before.attach(clip), after.attach(clip))
  prove every i in 0..clip.layers.size {
    every second: Int {
      if clearance.is_permitted_at(less.layers[i], request, second) {
        clearance.is_permitted_at(more.layers[i], request, second)
      }
    }
  } by {
    more_paper_permits_more(less.layers[i], more.layers[i], request, second)
  }

  prove every second in cut.from..cut.to { clearance.may_air(more, request, sound, second) }
}

// Every answer is worked out from the clips, and these are just as they'd have been without it.
pub proof fn removing_leaves_no_trace(
  clip: Clip,
  kept: Register,
  never_had: Register,
  place: Size,
) {
  require place < kept.entries.size
  require never_had.entries == kept.entries[..place] + kept.entries[place + 1..]
  require not never_had.entries.has(kept.entries[place])
  claim kept.without(kept.entries[place]).attach(clip) == never_had.attach(clip)
}

// The rights department, who look up only what the sheet lists, find a cleared cut cleared.
pub proof fn the_sheet_is_enough_to_clear_a_cut(
  clip: Clip,
  request: Request,
  cut: Cut,
  listed: Clip,
) {
  spec material = cut.material(clip)

  require listed.length == clip.length and listed.layers.size == material.size
  require every i, layer in material {
    cut.cited(layer, request) returns _ and listed.layers[i] == cut.cited(layer, request)
  }

  require cut.is_cleared(clip, request)

  claim cut.is_cleared(listed, request)

  prove every second in cut.span.from..cut.span.to {
    clearance.may_air(listed, request, cut.sound, second)
  } by {
    prove clearance.may_air(Clip { ..clip, layers: material }, request, cut.sound, second)
  }
}

// Whatever the cut, the editor is never handed an extra second that nobody has signed for.
pub proof fn a_spare_second_airs_nothing_without_paper(
  clip: Clip,
  request: Request,
  cut: Cut,
  layer: Layer,
  second: Int,
  showing: Showing,
  day: Int,
) {
  spec wider = cut.with_spare(clip, request)

  require wider.span.has(second) and not cut.span.has(second)
  require clip.layers.has(layer) and layer.is_aired(wider.sound) and layer.is_at(second)
  require request.showings.has(showing) and showing.days.has(day)

  claim layer.permits(second, showing.country, showing.outlet, day)
}

// The list judges the kept cut and the sheet judges the wider one, so the two have to agree.
pub proof fn spare_seconds_change_no_verdict(source: Clip?, request: Request, cut: Cut) {
  claim cut.with_spare(source, request).is_cleared(source, request)
    == cut.is_cleared(source, request)
}

proof fn more_paper_permits_more(less: Layer, more: Layer, request: Request, second: Int) {
  require less.agreements == more.agreements and every it in less.recorded { more.recorded.has(it) }
  claim if clearance.is_permitted_at(less, request, second) {
    clearance.is_permitted_at(more, request, second)
  }
}

proof fn offered_only_if_permitted(clip: Clip, request: Request, layer: Layer) {
  require clip.layers.has(layer)
  claim if is_offered(clip, request, layer) {
    any second: Int { clearance.is_permitted_at(layer, request, second) }
  }
}

proof fn at_most_two(layers: [Layer], passes: fn(Layer) -> Bool, one: Int, other: Int) {
  require every i, layer in layers { i == one or i == other or not passes(layer) }
  claim layers.count(passes) <= Int(0 <= one < layers.size) + Int(0 <= other < layers.size)

  if layers.size > 0 { at_most_two(layers[..layers.size - 1], passes, one, other) }
}
