// An agreement as it's typed into the form, and the checks that it has to pass.
import unicode
import ./clips { Clip, Layer, Recorded }
import ./dates { Dates }
import ./problems { Problem }
import ./rights { Agreement, Country, Outlet }
import ./spans { Span }

pub data Draft {
  reference: Text = "",
  licensor: Text = "",
  countries: List<Country> = [],
  outlets: List<Outlet> = [],
  dates: Dates = Dates { first: none, last: none },
  from: Text,
  to: Text,
  is_signed: Bool = false,
}

pub type Refusal =
  | no_reference
  | spaced_reference
  | taken_reference
  | no_licensor
  | incomplete(Problem)
  | no_seconds
  | backward_span
  | outside_clip
  | outside_material
  | out_of_date

pub fn Refusal.reason(self) -> Str {
  match self {
    :no_reference => "Give the agreement’s reference."
    :spaced_reference => "A reference can’t contain a space."
    :taken_reference => "This material already has an agreement with that reference."
    :no_licensor => "Say who the licensor is."
    :incomplete(problem) => problem.advice
    :no_seconds => "Give both ends of the span as times, such as 0:20."
    :backward_span => "The span has to end after it starts."
    :outside_clip => "The span can’t run past the end of the clip."
    :outside_material => "None of this material is in that span."
    :out_of_date => "This agreement has changed or gone since you opened it. Cancel to see."
  }
}

// Reads "1:04", or "64".
fn read_second(text: Str) -> Size? {
  (before, after) = unicode.trim(text).cut(':')
  leading = try Size.of(try before.parse_digits(10))
  last_two = after else return leading
  seconds = try last_two.parse_digits(10)
  if last_two.size != 2 or seconds > 59 { return none }
  Size.of(60 * Int(leading) + seconds)
}

// The sheet separates references with spaces.
pub fn has_space(text: Str) -> Bool { text.chars.any(char => char.is_space()) }

pub fn is_same_reference(a: Str, b: Str) -> Bool { unicode.name_key(a) == unicode.name_key(b) }

// Signed or not, and the archive's too.
pub fn is_taken(reference: Str, layer: Layer) -> Bool {
  layer.agreements.any(it => is_same_reference(it.reference, reference))
    or layer.recorded.any(it => is_same_reference(it.terms.reference, reference))
}

spec fn Draft.is_acceptable(self, clip: Clip, layer: Layer) -> Bool {
  reference = unicode.trim(@reference)
  (reference != "" and not has_space(reference) and not is_taken(reference, layer))
    and (unicode.trim(@licensor) != "" and not @countries.is_empty() and not @outlets.is_empty())
    and not @dates.has_short_year()
    and ((@dates.first, @dates.last) is (some(first), some(last)) and first <= last)
    and (read_second(@from), read_second(@to)) is (some(from), some(to))
    and to <= clip.length
    and any second in from..to { layer.is_at(second) }
}

pub fn Draft.read(self, clip: Clip, layer: Layer) -> Recorded {
  claim succeeds == @is_acceptable(clip, layer)

  // It permits what was typed, and no more.
  claim if succeeds {
    result.terms.reference == unicode.trim(@reference)
      and result.terms.licensor == unicode.trim(@licensor)
      and result.terms.countries == @countries
      and result.terms.outlets == @outlets
      and @dates.first?.day_number() == result.terms.term.first
      and @dates.last?.day_number() == result.terms.term.last
      and read_second(@from) == result.span.from
      and read_second(@to) == result.span.to
      and result.is_signed == @is_signed
  }

  (reference, licensor) = (unicode.trim(@reference), unicode.trim(@licensor))
  if reference == "" { fail Refusal.no_reference }
  if has_space(reference) { fail Refusal.spaced_reference }
  if is_taken(reference, layer) { fail Refusal.taken_reference }
  if licensor == "" { fail Refusal.no_licensor }
  if @countries.is_empty() { fail Refusal.incomplete(:no_country) }
  if @outlets.is_empty() { fail Refusal.incomplete(:no_outlet) }
  term = @dates.days() catch problem { fail Refusal.incomplete(problem) }

  (some(from), some(to)) = (read_second(@from), read_second(@to)) else fail Refusal.no_seconds
  span = Span.between(from, to) else fail Refusal.backward_span
  if to > clip.length { fail Refusal.outside_clip }
  if not layer.is_within(span) { fail Refusal.outside_material }

  terms = Agreement { reference, licensor, countries: @countries, outlets: @outlets, term }
  Recorded { terms, span, is_signed: @is_signed }
}
