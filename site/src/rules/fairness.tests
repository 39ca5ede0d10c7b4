import ./sketches { divided, sketch_of, terms_of }

expect is_fairer([4, 4], [3, 9])
expect is_fairer([3, 5, 5], [9, 4, 3])
expect not is_fairer([3, 9], [9, 3])

// The second household takes the first one's stay from the night `from` on.
fn after_taking(wishes: Str, from: Int) -> Text? {
  before = divided(terms_of(["wwww", wishes]), "AAAA")
  kept: List<Stay> = if from == 0 { [] } else { [Stay { household: 0, from: 0, to: from }] }
  move = Move { taken: Stay { household: 1, from, to: 4 }, gone: before.stays, kept }
  traded(before, [move]).map(sketch_of)
}

test "a trade that lifts the worst off is made" { expect after_taking("wwww", 2) == "AABB" }

test "a trade that only changes who is worst off is refused" {
  expect after_taking("wwww", 0) is none
}

test "a fairer trade is refused if it breaks a rule" {
  expect after_taking("wwww", 1) is none
  expect after_taking("wwwx", 2) is none
}

test "a trade that gives up a stay which nobody has is refused" {
  before = divided(terms_of(["wwww", "wwww"]), "AA..")
  taken = Stay { household: 1, from: 2, to: 4 }
  expect traded(before, [Move { taken, gone: [], kept: [] }]).map(sketch_of) == "AABB"
  expect traded(before, [Move { taken, gone: [Stay { ..taken, household: 0 }], kept: [] }]) is none
}

test "the closest fractions that two years can give are told apart" {
  expect lot_from(1828, 1829) < lot_from(1829, 1830)
}

test "a household that wants nothing is content" {
  expect lots(divided(terms_of(["wwww", "..xx"]), "AA..")) == [full_lot / 2, full_lot]
}
