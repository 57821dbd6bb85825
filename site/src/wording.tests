import ./rules/clips { Recorded }
import ./rules/samples { agreement, showing, signed, unlicensed }

const first_second = Span { from: 0, to: 1 }

expect span(Span { from: 9, to: 72 }) == "0:09–1:12"
expect series([]) == "" and series(["a"]) == "a" and series(["a", "b", "c"]) == "a, b and c"

test "bundles stand for just the showings that went into them" (
  picks: List<(Country, Outlet, Bool)>,
) {
  list = picks.map(
    ((country, outlet, is_long)) => showing(country, outlet, 0, if is_long { 9 } else { 0 })
  )
  implied = bundles(list)
    .flat_map(it => it.outlets.flat_map(outlet => it.countries.map(country => Showing {
      country,
      outlet,
      days: it.days,
    })))

  expect Set.of(implied) == Set.of(list)
}

test "each separate gap gets its own sentence" {
  agreements = [agreement([:norway], [:tv], 0, 3), agreement([:norway], [:tv], 5, 40)]
  layer = Layer { ..unlicensed(:music, 0, 1), agreements }
  request = Request {
    showings: [showing(:norway, :tv, 0, 31), showing(:sweden, :tv, 0, 31)],
    seconds: 1,
  }

  expect shortfall(layer, request, first_second) == [
    "One day short: television in Norway on 5 Jan 1970.",
    "Not cleared for television in Sweden from 1 Jan 1970 to 1 Feb 1970.",
  ]
  expect shortfall(unlicensed(:music, 0, 1), request, first_second)
    == ["No permission is on record."]
}

test "a gap is put down to all the countries only if none of them is covered" {
  layer = Layer { ..unlicensed(:music, 0, 1), agreements: [agreement([:norway], [:tv], 0, 0)] }
  countries: List<Country> = [:norway, :sweden, :denmark]
  wanted = countries.flat_map(it => [showing(it, :tv, 0, 0), showing(it, :cinema, 0, 0)])
  expect shortfall(layer, Request { showings: wanted, seconds: 1 }, first_second) == [
    "One day short: cinema in all 3 countries on 1 Jan 1970.",
    "One day short: television in Sweden and Denmark on 1 Jan 1970.",
  ]
}

test "a blocker names each unsigned agreement, and only a signed one is a permission on record" {
  unsigned =
    [signed(0, 1, first: 1), signed(5, 6, first: 2)].map(it => Recorded { ..it, is_signed: false })
  var layer = Layer { ..unlicensed(:music, 0, 9), recorded: unsigned }
  expect blocking(layer, samples.request(1), first_second)
    == "No permission is on record. Awaiting signature: A-1 and A-2."
  layer.recorded[1].is_signed = true
  expect blocking(layer, samples.request(1), first_second)
    == "Not cleared for television in Norway from 11 Jan 1970 to 21 Jan 1970. "
      + "Awaiting signature: A-1."
}
