import ./sketches { divided, terms_of }

test "each household values every share by its own wishes" {
  made = divided(terms_of(["wwLLwwLw", "..wwxx..", "........"]), "AABB..CC")
  expect valuations(made) == [
    Valuation { own: 100, shares: [100, 500, 300], free: 100, envied: [1, 2] },
    Valuation { own: 1000, shares: [0, 1000, 0], free: 0, envied: [] },
    Valuation { own: 0, shares: [0, 0, 0], free: 0, envied: [] },
  ]
}

test "an equal share isn't envied" {
  expect valuation(divided(terms_of(["wLLw", "wwww"]), "AABB"), 0).envied.is_empty()
}

test "envy is found even when it rounds to nothing" {
  // The year weighs 1,808, so shares of 1 and 2 both round to one point.
  rest = "L".repeat(361)
  seen = valuation(divided(terms_of(["w.ww{rest}", "wwww{rest}"]), "AABB"), 0)
  expect seen.shares == [1, 1] and seen.envied == [1]
}
