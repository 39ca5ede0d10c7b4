import ./sketches { agreeing, divided, sketch_of, terms_of }

fn example() -> Division {
  divided(terms_of(["wwwwwwwwww", "wwwwwwwwwx"]), "..AA......")
}

test "a stay that breaks a rule is refused" {
  var made = example()
  expect not made.add(
    each(
      Stay { household: 1, from: 3, to: 5 },   // It shares a night.
      Stay { household: 1, from: 8, to: 10 },  // Its last night is impossible.
      Stay { household: 1, from: 5, to: 6 },   // It's too short.
      Stay { household: 1, from: 4, to: 9 },   // It's too long.
      Stay { household: 0, from: 4, to: 6 },   // It runs on from the same household's stay.
      Stay { household: 0, from: 9, to: 11 },  // It ends after the year does.
      Stay { household: 1, from: -1, to: 1 },  // It starts before the year does.
      Stay { household: 2, from: 5, to: 7 },   // There's no such household.
    )
  )
  expect sketch_of(made) == "..AA......"
}

test "one household may arrive on the day that another leaves" {
  var made = example()
  expect made.add(Stay { household: 1, from: 4, to: 8 })
  expect sketch_of(made) == "..AABBBB.."
}

test "a stay can be removed once" {
  var made = example()
  expect made.remove(Stay { household: 0, from: 2, to: 4 })
  expect not made.remove(Stay { household: 0, from: 2, to: 4 })
  expect sketch_of(made) == ".........."
}

test "an agreed stay is there from the start, and can't be removed" {
  var made = Division(agreeing(example().terms, "..AA......"))
  expect not made.remove(Stay { household: 0, from: 2, to: 4 })
  expect sketch_of(made) == "..AA......"
}
