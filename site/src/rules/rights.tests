import ./samples { agreement, showing }

test "agreements are pieced together across countries, outlets and days" {
  agreements = [
    agreement([:norway, :sweden], [:tv], 0, 50),
    agreement([:norway], [:streaming], 0, 14),
    agreement([:norway], [:streaming], 15, 50),
  ]
  wanted = [showing(:sweden, :tv, 10, 20), showing(:norway, :streaming, 10, 20)]
  expect missing(agreements, wanted).is_empty()
}

test "one agreement's country doesn't combine with another's outlet" {
  agreements = [agreement([:norway], [:tv], 0, 50), agreement([:sweden], [:streaming], 0, 50)]
  wanted = showing(:norway, :streaming, 10, 20)
  expect missing(agreements, [wanted]) == [wanted]
}

test "an agreement for another country doesn't bridge a one-day gap" {
  agreements = [
    agreement([:norway], [:tv], 0, 14),
    agreement([:sweden], [:tv], 0, 50),
    agreement([:norway], [:tv], 16, 50),
  ]
  wanted = [showing(:norway, :tv, 10, 20), showing(:sweden, :tv, 10, 20)]
  expect missing(agreements, wanted) == [showing(:norway, :tv, 15, 15)]
}

test "with no agreements, everything is missing" {
  wanted = [showing(:norway, :tv, 10, 20), showing(:iceland, :cinema, 5, 5)]
  expect missing([], wanted) == wanted
}
