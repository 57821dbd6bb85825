// Short ways for the rules' tests to write their data. Days are plain numbers here.
import ./days { Days }
import ./rights { Agreement, Country, Outlet, Showing }

pub fn showing(country: Country, outlet: Outlet, first: u8, last: u8) -> Showing {
  Showing { country, outlet, days: Days { first, last } }
}

pub fn agreement(countries: [Country], outlets: [Outlet], first: u8, last: u8) -> Agreement {
  Agreement {
    reference: "A-{first}",
    licensor: "Someone",
    countries,
    outlets,
    term: Days { first, last },
  }
}
