import ./sketches { painted }

test "a longed-for night is worth five welcome ones" {
  wishes = painted("Lwwwww.x")
  expect points(wishes, Wish.longed_for.weight) == 500
  expect points(wishes, Wish.welcome.weight) == 100
}

test "painting more spreads the same points thinner" {
  expect points(painted("L..."), 5) == 1000
  expect points(painted("LLLL"), 5) == 250
  expect points(painted("wwww"), 1) == 250
}

test "points are rounded to the nearest" {
  expect points(painted("www"), 1) == 333
  expect points(painted("www"), 2) == 667
}

test "nothing is worth anything to a household that wants nothing" {
  expect points(painted(each("", "..xx")), 0) == 0
}
