test "trust is slower to earn than to lose" {
  trusted = Bond().after(:kept_up, false)
  expect trusted.rating == 20
  expect trusted.after(:hung_back, false).rating == -5
}

test "conduct counts double beside a frogfish" {
  expect Bond().after(:kept_up, true).rating == 40
  expect Bond().after(:hung_back, true).rating == -50
}

test "a bond counts what the partner did" (history: List<(Conduct, Bool)>) {
  var bond = Bond()
  for (conduct, mattered) in history { bond = bond.after(conduct, mattered) }

  expect bond.times_kept_up == history.count(past => past.0 == :kept_up)
  expect bond.times_hung_back == history.count(past => past.0 == :hung_back)
  expect bond.is_stranger() == history.all(past => past.0 == :untried)
}
