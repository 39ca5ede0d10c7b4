import ../families { anns_booking, days, stay_of }

fn two_households() -> Plan { Plan("Hut", 2028, ["Ann", " Bo "]) }

test "a new plan has a blank night for each of its year's" {
  expect two_households().households.map(it => "{it.name} {it.count(:blank)}")
    == ["Ann 366", "Bo 366"]
}

test "a name can't be blank, too long or somebody else's" {
  var plan = two_households()
  expect plan.add_household(each("", "  ", "x".repeat(31))) fails Refusal.bad_name
  expect plan.add_household("ANN") fails Refusal.name_taken
  expect plan.rename_household(1, "ann") fails Refusal.name_taken
  plan.rename_household(1, "BO")
  expect plan.households.map(it => "{it.name}") == ["Ann", "BO"]
}

test "there are from one to eight households, and a color that's freed is used again" {
  var plan = Plan("Hut", 2027, ["1", "2", "3", "4", "5", "6", "7", "8"])
  expect plan.add_household("9") fails Refusal.too_many
  for _ in 0..7 { plan.remove_household(0) }
  expect plan.remove_household(0) fails Refusal.too_few
  plan.add_household("9")
  expect plan.households.map(it => it.color) == [:slate, :lake]
}

test "painting changes only the chosen nights of the chosen household" {
  var plan = two_households()
  plan.paint(1, [Span.between(3, 1)], :welcome)
  expect plan.households[1].wishes[..5] == [:blank, :welcome, :welcome, :welcome, :blank]
  expect plan.households.map(it => it.count(:welcome)) == [0, 3]
}

test "the shortest and longest stay push each other along" {
  var plan = two_households()
  plan.set_shortest(14)
  expect plan.lengths == Lengths { shortest: 14, longest: 14 }
  plan.set_longest(7)
  expect plan.lengths == Lengths { shortest: 7, longest: 7 }
}

const bos = stay_of(1, days(7, 20, 22))
const cys = stay_of(2, days(11, 5, 6))

fn three_agreed() -> Plan {
  Plan { ..Plan("Hut", 2027, ["Ann", "Bo", "Cy"]), agreed: [anns_booking, bos, cys] }
}

test "painting releases a stay only if one of its own nights becomes impossible" {
  (painter, day, wish) = (each(0..3), each(9, 10, 19, 20), each(Wish.all))
  var plan = three_agreed()
  plan.paint(painter, [days(7, day, day)], wish)
  expect plan.agreed == match (painter, day, wish) {
    (0, 10 | 19, :impossible) => [bos, cys]
    (1, 20, :impossible) => [anns_booking, cys]
    else => [anns_booking, bos, cys]
  }
}

test "a house rule releases the stays of other lengths, even by pushing the other rule along" {
  var plan = three_agreed()
  plan.set_longest(14)
  expect plan.agreed == [anns_booking, bos, cys]
  plan.set_shortest(3)
  expect plan.agreed == [anns_booking, bos]
  plan.set_longest(9)
  expect plan.agreed == [bos]
  plan.set_longest(2)
  expect plan.agreed == []
}

test "when a household is removed, the others keep their agreed stays" {
  var plan = three_agreed()
  plan.remove_household(1)
  plan.rename_household(1, "Cyrus")
  expect plan.agreed.map(stay => ("{plan.households[stay.household].name}", stay.from, stay.to))
    == [("Ann", anns_booking.from, anns_booking.to), ("Cyrus", cys.from, cys.to)]
}
