// Short ways for the rules' tests to write their data. Days are plain numbers here.
import ./clearance { Request }
import ./clips { Clip, Kind, Layer, Length }
import ./spans { Span }
import ./days { Days }
import ./rights { Agreement, Country, Outlet, Showing }

pub fn showing(country: Country, outlet: Outlet, first: u8, last: u8) -> Showing {
  Showing { country, outlet, days: Days { first, last } }
}

pub fn agreement(countries: [Country], outlets: [Outlet], first: u8, last: u8) -> Agreement {
  Agreement {
    reference: "A-{first}",
    licensor: "Someone",
    countries,
    outlets,
    term: Days { first, last },
  }
}

// Norwegian television, from day 10 to day 20.
pub fn request(seconds: Length) -> Request {
  Request { showings: [showing(:norway, :tv, 10, 20)], seconds }
}

pub fn span(from: Size, to: Size) -> Span { Span { from, to } }

pub fn unlicensed(kind: Kind, from: Size, to: Size) -> Layer {
  Layer { title: "{kind.name} {from}", kind, spans: [span(from, to)], agreements: [] }
}

pub fn licensed(kind: Kind, from: Size, to: Size) -> Layer {
  Layer { ..unlicensed(kind, from, to), agreements: [agreement([:norway], [:tv], 0, 50)] }
}

pub fn clip(length: Length, layers: [Layer]) -> Clip {
  Clip { id: "test", title: "Test", place: "Oslo", year: 2000, keywords: "", length, layers }
}

// Drawn clips are small, and share a few countries, outlets and days, so that things overlap.
pub type Second = Size where it <= 11
pub type Day = u8 where it <= 9

const two_countries: List<Country> = [:norway, :iceland]
const two_outlets: List<Outlet> = [:tv, :streaming]

pub type Reach = both | first | second

fn Reach.among<T: Copy>(self, pair: [T]) -> List<T> {
  match self {
    :both => pair
    :first => pair[..1]
    :second => pair[1..]
  }
}

pub data DrawnDeal { countries: Reach, outlets: Reach, ends: (Day, Day) }
pub type DrawnDeals = List<DrawnDeal> where it.size <= 3
pub data DrawnLayer { kind: Kind, ends: (Second, Second), deals: DrawnDeals }
pub type DrawnLayers = List<DrawnLayer> where it.size <= 5

// Twelve seconds, whose first ten have footage that's permitted for everything.
pub fn drawn_clip(drawn: [DrawnLayer]) -> Clip {
  var layers: List<Layer> = [
    Layer {
      ..unlicensed(:footage, 0, 10),
      agreements: [agreement(two_countries, two_outlets, 0, 9)],
    },
  ]
  for i, layer in drawn {
    var agreements = List<Agreement>()
    for j, deal in layer.deals {
      (a, b) = deal.ends
      terms = agreement(
        deal.countries.among(two_countries),
        deal.outlets.among(two_outlets),
        min(a, b),
        max(a, b),
      )
      agreements.push(Agreement { ..terms, reference: "D{i}-{j}" })
    }

    (from, to) = layer.ends
    layers.push(Layer {
      title: "Layer {i}",
      kind: layer.kind,
      spans: [span(min(from, to), max(from, to) + 1)],
      agreements,
    })
  }

  clip(12, layers)
}

// Both countries, on television for days 3 and 4, and streaming from day 2 to day 7.
pub fn wide_request(seconds: Length) -> Request {
  showings = two_countries.flat_map(it => [showing(it, :tv, 3, 4), showing(it, :streaming, 2, 7)])
  Request { showings, seconds }
}

// For each wanted country, outlet and day, the references that permit it, looked up one by one.
pub fn references_by_day(layer: Layer, wanted: Request) -> List<List<Text>> {
  var found = List<List<Text>>()
  for it in wanted.showings {
    for day in it.days.first..=it.days.last {
      permitting = layer.agreements.filter(
        deal => deal.countries.has(it.country)
          and deal.outlets.has(it.outlet)
          and deal.term.first <= day <= deal.term.last
      )
      found.push(permitting.map(deal => deal.reference))
    }
  }

  found
}
