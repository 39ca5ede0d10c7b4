import ../families { ann_has_booked, days, one_fortnight, stay_of }
import ./dates { Span }
import ./example { example_plan }
import ./sketches { drawn_year, with_drawn_stays }

test "wishes are unpacked as they were packed" (painted: List<Wish>) {
  expect unpacked(packed(painted), painted.size) == painted
}

expect packed([:welcome, :longed_for, :impossible, :blank, :welcome]) == [0b00_11_10_01, 1]

test "a plan is read back from its link" {
  var plan = example_plan(each(2027, 2028))
  plan.rename_household(0, `Bjørn & "Åse" #1`)
  expect read_link(write_link(plan)) == plan
}

test "any plan is read back from its link" (
  cabin: Name,
  year: Year,
  lengths: Lengths,
  names: List<(Color, Name)>,
  seed: u16,
  closings: List<(u8, u8)>,
) {
  var households = List<Household>()
  for at, painted in drawn_year(seed, names.size, 5, lengths).wishes {
    (color, name) = names[at]
    household = Household { color, name, wishes: painted[..nights_in(year)] }
    if are_distinct(households + [household]) { households.push(household) }
  }

  if households.is_empty() { return }
  var plan = Plan { cabin, year, lengths, households }
  plan.agreed = with_drawn_stays(plan.terms(), seed, 40).agreed
  expect read_link(write_link(plan)) == plan
  for (night, more) in closings { plan.close(Span.between(night, Int(night) + more % 20)) }
  expect read_link(write_link(plan)) == plan
}

// A round trip wouldn't notice if the writer and the reader changed together.
test "a link that has already been sent still opens" {
  link = [
    "eyJjYWJpbiI6Ikh5dHRhIiwieWVhciI6MjAyNywibGVuZ3RocyI6eyJzaG9ydGVzdCI6MywibG9uZ2VzdCI6N30s",
    "ImhvdXNlaG9sZHMiOlt7ImNvbG9yIjoicGluZSIsIm5hbWUiOiJCbyIsIndpc2hlcyI6Ik9nQUFBQUFBQUFBQUFB",
    "QUFBQUFBQUFBQUFBQUFBQUFBQUFBQUFBQUFBQUFBQUFBQUFBQUFBQUFBQUFBQUFBQUFBQUFBQUFBQUFBQUFBQUFB",
    "QUFBQUFBQUFBQUFBQUFBQUFBQUFBQUFBQUFBQUFBQUFBQUFBQUFBQUFBQT0ifSx7ImNvbG9yIjoibGFrZSIsIm5h",
    "bWUiOiLDhXNlIiwid2lzaGVzIjoiQUFBQUFBQUFBQUFBQUFBQUFBQUFBQUFBQUFBQUFBQUFBQUFBQUFBQUFBQUFB",
    "QUFBQUFBQUFBQUFBQUFBQUFBQUFBQUFBQUFBQUFBQUFBQUFBQUFBQUFBQUFBQUFBQUFBQUFBQUFBQUFBQUFBQUFB",
    "QUFBQUFBQUFBVUFFPSJ9XX0",
  ].join("")

  var plan = Plan("Hytta", 2027, ["Åse", "Bo"])
  plan.lengths = Lengths { shortest: 3, longest: 7 }
  plan.paint(0, [Span.between(362, 364)], :welcome)
  plan.paint(1, [Span.between(0, 1)], :longed_for)
  plan.paint(1, [Span.between(2, 2)], :impossible)
  plan.households = plan.households.reversed()
  expect read_link(link) == plan
}

test "a link that's cut short is refused" {
  link = write_link(example_plan(2027))
  for size in 0..link.size { expect read_link(link[..size]) is none }
}

test "a link that breaks a plan's rules is refused" {
  sent = (codec.from_base64(write_link(Plan("Hut", 2027, ["Ann", "Bo"]))) else []).utf8_lossy()
  (good, bad) =
    each((`"Bo"`, `"ann"`), ("pine", "lake"), (`"shortest":2`, `"shortest":20`), (`"AAAA`, `"`))
  expect read_link(codec.base64_url(sent.replace(good, bad))) is none
}

test "only wishes that are new are offered, and taking them leaves the others alone" {
  var here = Plan("Hut", 2027, ["Ann", "Bo"]), sent = Plan("Hut", 2027, ["Cy", "BO", "Ann"])
  here.paint(0, [Span.between(0, 0)], :welcome)
  sent.paint(1, [Span.between(0, 1)], :impossible)
  sent.paint(0, [Span.between(0, 2)], :welcome)
  news = news_in(sent, here)
  expect news.map(it => "{it.name}") == ["Cy", "BO"]
  expect news_in(sent, Plan("Hut", 2029, ["Bo"])).is_empty()

  for household in news { take_wishes(edit here, household) }
  expect here.households.map(it => "{it.name} {it.nights_painted()}") == ["Ann 1", "Bo 2", "Cy 3"]
  expect news_in(sent, here).is_empty()
}

test "a ninth household's wishes are refused, and change nothing" {
  var here = Plan("Hut", 2027, ["1", "2", "3", "4", "5", "6", "7", "8"])
  before = copy here
  expect take_wishes(edit here, Plan("Hut", 2027, ["9"]).households[0]) fails :too_many
  expect here == before
}

// Bo can't come on 1 August, which is night 212. Ann's agreed stay is from night 190 until 200.
fn read_with(more: Str) -> Plan? {
  var plan = ann_has_booked()
  plan.paint(1, [days(8, 1, 1)], :impossible)
  sent = (codec.from_base64(write_link(plan)) else []).utf8_lossy()
  read_link(codec.base64_url(sent.replace("[0,190,200]", "[0,190,200],{more}")))
}

test "a link whose agreed stays break a rule is refused" {
  expect read_with("[1,200,202]")?.agreed.size == 2
  broken = each(
    "[1,199,202]",  // It shares a night.
    "[0,190,200]",  // It's there twice.
    "[0,200,202]",  // It runs on from the same household's.
    "[1,200,201]",  // It's too short.
    "[1,200,211]",  // It's too long.
    "[1,211,213]",  // Its last night is impossible.
    "[1,364,366]",  // It ends after the year does.
    "[1,-1,1]",     // It starts before the year does.
    "[1,302,300]",  // It ends before it starts.
    "[2,300,302]",  // There's no such household.
    "[1,-9223372036854775807,9223372036854775807]",
  )
  expect read_with(broken) is none
}

test "taking a cousin's wishes takes no agreed stay, and releases those that don't fit them" {
  var here = ann_has_booked()
  var sent = Plan { ..one_fortnight(), agreed: [stay_of(1, days(11, 5, 6))] }
  for household in 0..2 { sent.paint(household, [days(7, 12, 12)], :impossible) }
  take_wishes(edit here, sent.households[1])
  expect here.agreed == ann_has_booked().agreed
  take_wishes(edit here, sent.households[0])
  expect here.agreed == []
}

test "a link that was divided around a stay that isn't agreed, or around one twice, is refused" {
  plan = Plan { ..ann_has_booked(), divided_around: some([]) }
  sent = (codec.from_base64(write_link(plan)) else []).utf8_lossy()
  (stays, opens) =
    each(("[0,190,200]", true), ("[1,190,200]", false), ("[0,190,200],[0,190,200]", false))
  link = codec.base64_url(sent.replace(`"divided_around":[]`, "\"divided_around\":[{stays}]"))
  expect (read_link(link) is not none) == opens
}

test "an agreed stay is in both plans if it has the same name and dates, wherever its household is" {
  here = ann_has_booked()
  (year, names, household, nights, differs) = each(
    (2027, ["Bo", "ANN"], 1, days(7, 10, 19), false),
    (2027, ["Bo", "Ann"], 0, days(7, 10, 19), true),
    (2027, ["Cy", "Bo"], 0, days(7, 10, 19), true),
    (2027, ["Ann", "Bo"], 0, days(7, 10, 18), true),
    (2029, ["Ann", "Bo"], 0, days(7, 10, 19), true),
  )
  sent = Plan { ..Plan("Hut", Year(year), names), agreed: [stay_of(household, nights)] }
  expect agreed_only_in(here, sent) == if differs { here.agreed } else { [] }
  expect agreed_only_in(sent, here) == if differs { sent.agreed } else { [] }
}

// Ann's agreed stay is from night 190 until 200.
test "a link is refused unless its closed nights are runs of its year, clear of its agreed stays" {
  (runs, opens) = each(
    (`{"from":0,"to":190},{"from":200,"to":365}`, true),
    (`{"from":199,"to":201}`, false),
    (`{"from":0,"to":5},{"from":5,"to":9}`, false),
    (`{"from":7,"to":9},{"from":0,"to":5}`, false),
    (`{"from":5,"to":5}`, false),
    (`{"from":-1,"to":5}`, false),
    (`{"from":364,"to":366}`, false),
    (`{"from":-9223372036854775807,"to":9223372036854775807}`, false),
  )
  sent = (codec.from_base64(write_link(ann_has_booked())) else []).utf8_lossy()
  link = codec.base64_url(sent.replace(`"closed":[]`, "\"closed\":[{runs}]"))
  expect (read_link(link) is not none) == opens
}
