import ./fairness { traded }
import ./sketches { divided, sketch_of, terms_of }

fn with_room(wishes: [Str], before: Str) -> Text? {
  made = divided(terms_of(wishes), before)
  sketch_of(traded(made, try make_room(made)) else panic("the trade isn't allowed"))
}

test "only those who would have nothing are moved to make room" {
  wishes = ["LLLL.......", "LLxxxxxxxxx", "wwwwwwwwwww"]
  expect with_room(wishes, "AA......CCC") == "BBAA....CCC"
}

test "one household is turned away if that lets two in" {
  expect with_room(["xLLx", "LLxx", "xxLL"], ".AA.") == "BBCC"
}

test "a household that has a stay isn't turned away just to let another in" {
  expect with_room(["LLxxxx", "LLxxxx"], "BB....") is none
  expect with_room(["LLxxxx", "LLxxxx", "xxLLLL", "xxLLxx"], "BBCC..") == "BBDDCC"
}
