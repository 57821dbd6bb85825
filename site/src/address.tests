test "what an address leaves out is as in the example" {
  expect read(each("/", "/?", "/?page=cuts", "/#group-ready?in=NO")) == example
  expect read("/?in=NO#group-ready") == Search { ..example, countries: [:norway] }
}

test "order and exact repeats do no harm" {
  expect read("/?in=IS.NO.IS").countries == [:norway, :iceland]
  expect read("/?in=NO&in=NO").countries == [:norway]
  expect read("/?on=streaming.tv.tv") == example
}

test "damage blanks its own field, and leaves the others" {
  expect read("/?in=NO.XX") == Search { ..example, countries: [] }
  expect read("/?on=tv.radio") == Search { ..example, bookings: [] }
  expect read("/?s=5&s=50") == Search { ..example, seconds: "" }
  expect read("/?dates=2027-03-01_2027-03-02&dates=2027-03-01_2029-01-01")
    == Search { ..example, dates: Dates { first: none, last: none } }
}

test "dates that are only partly readable are never filled in from elsewhere" {
  dates = each("", "2027-03-01", "2027-03-01_2028-02-2", "2027-03-01_2027-04-01_2028-01-01")
  expect read("/?dates={dates}").request() fails search.Problem.no_date
  expect read("/?on=tv.streaming_{dates}").request() fails search.Problem.no_date
}
