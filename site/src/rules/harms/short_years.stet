// A day before 1900 is never searched for, recorded, relied on or cited.
part of harms

// A year that was typed as 27 would reach back over days that nobody agreed to.
const start_of_1900 = Date { year: 1900, month: 1, day: 1 }.day_number()

spec fn is_before_1900(dates: Dates) -> Bool {
  (dates.first is some(first) and first.year < 1900)
    or (dates.last is some(last) and last.year < 1900)
}

spec fn is_from_1900(agreement: Agreement) -> Bool {
  agreement.term.first >= start_of_1900 and agreement.term.last >= start_of_1900
}

// Nor is a real day, from 1900 on, taken for such a slip.
pub proof fn short_years_end_at_1900(dates: Dates, agreement: Agreement) {
  claim dates.has_short_year() == is_before_1900(dates)
  claim agreement.has_short_year() == not is_from_1900(agreement)
}

pub proof fn no_search_has_a_short_year(asked: Search) {
  claim if asked.request() returns _ {
    not is_before_1900(asked.dates)
      and every it in asked.bookings { not (it.own_dates is some(own) and is_before_1900(own)) }
  }
}

pub proof fn no_short_year_is_recorded(draft: Draft, clip: Clip, layer: Layer) {
  claim if draft.read(clip, layer) returns _ { not is_before_1900(draft.dates) }
}

// However such an agreement came to be on file, every cleared day has another behind it.
pub proof fn a_short_year_clears_nothing(
  clip: Clip,
  request: Request,
  sound: Sound,
  cut: Span,
  layer: Layer,
  second: Int,
  showing: Showing,
  day: Int,
) {
  require clearance.is_cleared(clip, request, sound, cut)
  require clip.layers.has(layer) and layer.is_aired(sound) and layer.is_at(second)
  require cut.has(second) and request.showings.has(showing) and showing.days.has(day)
  claim (any it in layer.agreements {
    is_from_1900(it) and it.permits(showing.country, showing.outlet, day)
  })
    or any it in layer.recorded {
      is_from_1900(it.terms) and it.permits(second, showing.country, showing.outlet, day)
    }
}

pub proof fn a_short_year_is_never_cited(cut: Cut, layer: Layer, request: Request) {
  claim every it in cut.cited(layer, request).agreements { is_from_1900(it) }
  claim every it in cut.cited(layer, request).recorded { is_from_1900(it.terms) }
}

// The letter and the calendar go by these.
pub proof fn a_short_year_never_counts(layer: Layer, window: Span) {
  claim every it in layer.counting().terms() { is_from_1900(it) }
  claim every it in layer.counting_within(window).terms() { is_from_1900(it) }
}
