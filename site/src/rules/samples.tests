// Short ways for the rules' tests to write their data. Days are plain numbers here.
import ./clearance { Request }
import ./clips { Clip, Kind, Layer, Length }
import ./spans { Span }
import ./days { Days }
import ./rights { Agreement, Country, Outlet, Showing }

pub fn showing(country: Country, outlet: Outlet, first: u8, last: u8) -> Showing {
  Showing { country, outlet, days: Days { first, last } }
}

pub fn agreement(countries: [Country], outlets: [Outlet], first: u8, last: u8) -> Agreement {
  Agreement {
    reference: "A-{first}",
    licensor: "Someone",
    countries,
    outlets,
    term: Days { first, last },
  }
}

// Norwegian television, from day 10 to day 20.
pub fn request(seconds: Length) -> Request {
  Request { showings: [showing(:norway, :tv, 10, 20)], seconds }
}

pub fn span(from: Size, to: Size) -> Span { Span { from, to } }

pub fn unlicensed(kind: Kind, from: Size, to: Size) -> Layer {
  Layer { title: "{kind.name} {from}", kind, spans: [span(from, to)], agreements: [] }
}

pub fn licensed(kind: Kind, from: Size, to: Size) -> Layer {
  Layer { ..unlicensed(kind, from, to), agreements: [agreement([:norway], [:tv], 0, 50)] }
}

pub fn clip(length: Length, layers: [Layer]) -> Clip {
  Clip { id: "test", title: "Test", place: "Oslo", year: 2000, keywords: "", length, layers }
}
