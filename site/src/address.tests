import ./rules/problems { Problem }

test "what an address leaves out is as in the example" {
  expect read(each("/", "/?", "/?page=cuts", "/#group-ready?in=NO")) == example
  expect read("/?in=NO#group-ready") == Search { ..example, countries: [:norway] }
}

test "order and exact repeats do no harm" {
  expect read("/?in=IS.NO.IS").countries == [:norway, :iceland]
  expect read("/?in=NO&in=NO").countries == [:norway]
  expect read("/?on=streaming.tv.tv") == example
}

test "damage blanks its own field, and leaves the others" {
  expect read("/?in=NO.XX") == Search { ..example, countries: [] }
  expect read("/?on=tv.radio") == Search { ..example, bookings: [] }
  expect read("/?s=5&s=50") == Search { ..example, seconds: "" }
  expect read("/?dates=2027-03-01_2027-03-02&dates=2027-03-01_2029-01-01")
    == Search { ..example, dates: Dates { first: none, last: none } }
}

test "dates that are only partly readable are never filled in from elsewhere" {
  dates = each("", "2027-03-01", "2027-03-01_2028-02-2", "2027-03-01_2027-04-01_2028-01-01")
  expect read("/?dates={dates}").request() fails Problem.no_date
  expect read("/?on=tv.streaming_{dates}").request() fails Problem.no_date
}

// These are the searches that the form can make, finished or not: it books each outlet once.
test "any search comes back from its link" (drawn: Search, page: Text) {
  var asked = Search { ..drawn, bookings: [] }
  for booking in drawn.bookings { asked = asked.with_booking(booking) }
  countries = Country.all.filter(it => asked.countries.has(it))
  expect read("{link(asked, page)}") == Search { ..asked, countries }
}

type Day = Int where 0 <= it <= 2000

fn dates_between(a: Day, b: Day) -> Dates {
  start = Date { year: 2026, month: 1, day: 1 }
  Dates { first: start.plus_days(min(a, b)), last: start.plus_days(max(a, b)) }
}

// The link cut off at each place, without each field, with each name mangled, and escaped as HTML.
fn damaged(address: Str) -> List<Text> {
  var found = List<Text>()
  for size in "/?q".size..address.size { found.push(address.first_bytes(size)) }
  for pair in address.split('&').list()[1..] {
    found.push(address.replace("&{pair}", ""))
    found.push(address.replace("&{pair}", "&%20{pair}"))
  }

  found + [address.replace("&", "&amp;")]
}

test "a link that loses a piece asks for all that was sent, or for nothing" (
  countries: [Country; 3],
  outlets: [(Outlet, (Day, Day)?); 3],
  first: Day,
  last: Day,
  seconds: u8,
) {
  dates = dates_between(first, last)
  var asked = Search { words: "fog", seconds: "{Int(seconds) + 1}", countries, bookings: [], dates }
  for (outlet, own) in outlets {
    own_dates = own.map(((a, b)) => dates_between(a, b))
    asked = asked.with_booking(Booking { outlet, own_dates })
  }

  sent = "{link(asked, "")}"
  wanted = read(sent).request()
  for address in damaged(sent) {
    received = read(address).request() catch _ { continue }
    expect (address, received) == (address, wanted)
  }
}

test "words can't pass for another part of the link" {
  asked = Search { ..example, words: each("&in=NO", "#", "?in=NO", "%26in=NO", " a+b ", "\n\\ø") }
  expect read("{link(asked, asked.words)}") == asked
}

// People keep links, so writing and reading mustn't change together.
test "a link's spelling stays as it is" {
  night = Dates { first: Date.of(2027, 3, 5), last: Date.of(2027, 3, 5) }
  asked = Search {
    words: "fjord",
    seconds: "7",
    countries: Country.all,
    bookings: [
      Booking { outlet: :tv, own_dates: night },
      Booking { outlet: :streaming },
      Booking { outlet: :social, own_dates: Dates { ..night, first: none } },
      Booking { outlet: :cinema },
    ],
    dates: Dates { first: Date.of(2, 1, 1), last: Date.of(9999, 12, 31) },
  }

  address = "/?q=fjord&s=7&in=NO.SE.DK.FI.IS.FO.GL.EE.DE.IE"
    + "&on=tv_2027-03-05_2027-03-05.streaming.social__2027-03-05.cinema"
    + "&dates=0002-01-01_9999-12-31&page=cuts"
  expect "{link(asked, "cuts")}" == address
  expect read(address) == asked
}
