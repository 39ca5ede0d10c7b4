import ../rules/plans

fn shortened(names: [Str]) -> List<Text> { short_names(Plan("The Hut", 2027, names)) }

expect shortened(["Astrid & Jon", "Cousin Pim", "Åse", "Q", "Wilhelmina, Bo and the twins"])
  == ["AJ", "CP", "Ås", "Q", "WB"]

expect shortened(["Cousin Pim", "Cousin Pam", "C1", "🐻", "5"]) == ["C1", "C2", "C", "4", "5"]

test "no two households have the same short name" (names: List<plans.Name>) {
  var plan = Plan("The Hut", 2027, ["Ann", "Anna"])
  for name in names {
    plan.add_household(name) catch _ {}
  }

  expect Set.of(short_names(plan)).size == plan.households.size
}
