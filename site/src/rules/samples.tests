// Short ways for the rules' tests to write their data. Days are plain numbers here.
import time { Date }
import ./clearance { Request }
import ./clips { Clip, Kind, Layer, Length, Recorded }
import ./dates { Dates }
import ./spans { Span }
import ./days { Days }
import ./drafts { Draft }
import ./rights { Agreement, Country, Outlet, Showing }

pub fn showing(country: Country, outlet: Outlet, first: u8, last: u8) -> Showing {
  Showing { country, outlet, days: Days { first, last } }
}

pub fn agreement(countries: [Country], outlets: [Outlet], first: u8, last: u8) -> Agreement {
  Agreement {
    reference: "A-{first}",
    licensor: "Someone",
    countries,
    outlets,
    term: Days { first, last },
  }
}

// Norwegian television, from day 10 to day 20.
pub fn request(seconds: Length) -> Request {
  Request { showings: [showing(:norway, :tv, 10, 20)], seconds }
}

pub fn span(from: Size, to: Size) -> Span { Span { from, to } }

pub fn unlicensed(kind: Kind, from: Size, to: Size) -> Layer {
  Layer { title: "{kind.name} {from}", kind, spans: [span(from, to)], agreements: [] }
}

pub fn licensed(kind: Kind, from: Size, to: Size) -> Layer {
  Layer { ..unlicensed(kind, from, to), agreements: [agreement([:norway], [:tv], 0, 50)] }
}

// For Norwegian television, in these seconds and on these days.
pub fn signed(from: Size, to: Size, first: u8 = 0, last: u8 = 50) -> Recorded {
  Recorded {
    terms: agreement([:norway], [:tv], first, last),
    span: span(from, to),
    is_signed: true,
  }
}

// Signed, and for Norwegian television from day 0 to day 50.
pub fn draft(reference: Str, from: Int, to: Int) -> Draft {
  Draft {
    reference,
    licensor: "Someone",
    countries: [:norway],
    outlets: [:tv],
    dates: Dates { first: Date.from_day_number(0), last: Date.from_day_number(50) },
    from: "{from}",
    to: "{to}",
    is_signed: true,
  }
}

pub fn clip(length: Length, layers: [Layer]) -> Clip {
  Clip { id: "test", title: "Test", place: "Oslo", year: 2000, keywords: "", length, layers }
}

// Drawn clips are small, and share a few countries, outlets and days, so that things overlap.
pub type Second = Size where it <= 11
pub type Day = u8 where it <= 9

const two_countries: List<Country> = [:norway, :iceland]
const two_outlets: List<Outlet> = [:tv, :streaming]

pub type Reach = both | first | second

fn Reach.among<T: Copy>(self, pair: [T]) -> List<T> {
  match self {
    :both => pair
    :first => pair[..1]
    :second => pair[1..]
  }
}

pub data DrawnDeal { countries: Reach, outlets: Reach, ends: (Day, Day) }
pub type DrawnDeals = List<DrawnDeal> where it.size <= 3

// Most are signed, and many are for all the days, so that they often clear something.
pub type Progress = unsigned | signed | signed_for_all_days
pub data DrawnRecord { deal: DrawnDeal, ends: (Second, Second), progress: Progress }
pub type DrawnRecords = List<DrawnRecord> where it.size <= 4
pub data DrawnLayer { kind: Kind, ends: (Second, Second), deals: DrawnDeals, records: DrawnRecords }
pub type DrawnLayers = List<DrawnLayer> where it.size <= 5

fn DrawnDeal.named(self, reference: Str) -> Agreement {
  (a, b) = @ends
  terms =
    agreement(@countries.among(two_countries), @outlets.among(two_outlets), min(a, b), max(a, b))
  Agreement { ..terms, reference }
}

fn DrawnRecord.named(self, reference: Str) -> Recorded {
  deal = if @progress == :signed_for_all_days { DrawnDeal { ..@deal, ends: (0, 9) } } else { @deal }
  Recorded {
    terms: deal.named(reference),
    span: drawn_span(@ends),
    is_signed: @progress != :unsigned,
  }
}

pub fn drawn_span(ends: (Second, Second)) -> Span {
  span(min(ends.0, ends.1), max(ends.0, ends.1) + 1)
}

// Twelve seconds, whose first ten have footage that's permitted for everything.
pub fn drawn_clip(drawn: [DrawnLayer]) -> Clip {
  var layers: List<Layer> = [
    Layer {
      ..unlicensed(:footage, 0, 10),
      agreements: [agreement(two_countries, two_outlets, 0, 9)],
    },
  ]
  for i, layer in drawn {
    layers.push(Layer {
      title: "Layer {i}",
      kind: layer.kind,
      spans: [drawn_span(layer.ends)],
      agreements: List.filled_by(layer.deals.size, j => layer.deals[j].named("D{i}-{j}")),
      recorded: List.filled_by(layer.records.size, j => layer.records[j].named("R{i}-{j}")),
    })
  }

  clip(12, layers)
}

// Both countries, on television for days 3 and 4, and streaming from day 2 to day 7.
pub fn wide_request(seconds: Length) -> Request {
  showings = two_countries.flat_map(it => [showing(it, :tv, 3, 4), showing(it, :streaming, 2, 7)])
  Request { showings, seconds }
}

// For each wanted country, outlet and day, the references that permit it in one second, looked up
// one by one.
pub fn references_by_day(layer: Layer, wanted: Request, second: Int) -> List<List<Text>> {
  var in_force = copy layer.agreements
  for it in layer.recorded {
    if it.is_signed and it.span.from <= second < it.span.to { in_force.push(it.terms) }
  }

  var found = List<List<Text>>()
  for it in wanted.showings {
    for day in it.days.first..=it.days.last {
      permitting = in_force.filter(
        deal => deal.countries.has(it.country)
          and deal.outlets.has(it.outlet)
          and deal.term.first <= day <= deal.term.last
      )
      found.push(permitting.map(deal => deal.reference))
    }
  }

  found
}
