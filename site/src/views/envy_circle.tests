import test_tabs { BoundingBox, BrowserTab, css }
import ../browsing { is_within, open_sheet }
import ../families { days }
import ../rules/plans { Color }

with test_tabs

// Everyone longs for the same week, so there's envy to draw.
fn open_circle(names: [Str]) -> BrowserTab {
  var plan = Plan("The Hut", 2027, names)
  for household in 0..names.size { plan.paint(household, [days(7, 10, 16)], :longed_for) }
  open_sheet(plan, "Envy")
}

fn boxes(tab: BrowserTab, part: Str, households: Int) -> List<BoundingBox> {
  Color.all[..households].map(it => tab.bounding_box(css("svg .color-{it.name} {part}")))
}

// How far a name is from the outside of a ring, whose box may not include its stroke.
fn gap(name: BoundingBox, ring: BoundingBox) -> F64 {
  (x, y) = (ring.x + ring.width / 2.0, ring.y + ring.height / 2.0)
  across = x - x.clamp(name.x, name.x + name.width)
  across.hypot(y - y.clamp(name.y, name.y + name.height)) - ring.width / 2.0 * 31.0 / 27.0
}

fn are_apart(a: BoundingBox, b: BoundingBox) -> Bool {
  a.x + a.width < b.x or b.x + b.width < a.x or a.y + a.height < b.y or b.y + b.height < a.y
}

// The names that touch a ring or another name, or that aren't twice as near their own ring as any
// other.
fn misleading(tab: BrowserTab, households: Int) -> List<Text> {
  (names, rings) = (boxes(tab, ".name", households), boxes(tab, ".track", households))
  var found = List<Text>()
  for at, name in names {
    own = gap(name, rings[at])
    if own <= 0.0 { found.push("name {at} touches its ring") }
    for other in 0..households {
      if other == at { continue }
      if gap(name, rings[other]) <= 2.0 * own { found.push("name {at} is by ring {other}") }
      if not are_apart(name, names[other]) { found.push("name {at} touches name {other}") }
    }
  }

  found
}

const cousins = [
  "The Okafors",
  "Astrid & Jon Haugland-Berg",
  "Cousin Pim",
  "Maja & Lou",
  "Ed",
  "The Christophersens",
  "Grandma Solveig",
  "Wilhelmina, Bo and the twins",
]

test "with eight households, each name is plainly by its own ring" {
  expect misleading(open_circle(cousins), 8) == []
}

test "the widest names keep to their own rings, in any family, on a phone and in print" {
  set_time_limit(120s)
  (households, rest) = (each(1..=8), each("W".repeat(29), " WWWWWWWWW".repeat(3)[..29]))
  names: List<Text> = List.filled_by(households, it => "{it}{rest}")
  tab = open_circle(names.map(name => name[..]))
  for (width, is_printing) in [(1280, false), (360, false), (1047, true)] {
    tab.resize(width, 800)
    if is_printing {
      tab.click("Calendar")
      tab.set_printing(true)
    }

    expect misleading(tab, households) == []
    drawing = tab.bounding_box(css(".findings svg"))
    labels = boxes(tab, ".label", households)
    for at, name in boxes(tab, ".name", households) {
      expect is_within(name, drawing) and is_within(name, labels[at])
    }
  }
}

test "a long surname isn't broken on a wide screen or in print, whichever seat it has" {
  set_time_limit(120s)
  households = each(4, 8)
  names: List<Text> = List.filled_by(households, it => "Featherstonehaugh{"sabcdefg"[it..it + 1]}")
  tab = open_circle(names.map(name => name[..]))
  for (width, is_printing) in [(1280, false), (768, false), (1047, true)] {
    tab.resize(width, 800)
    if is_printing {
      tab.click("Calendar")
      tab.set_printing(true)
    }

    // One line is 16 pixels high, and the drawing has kept nearly its full size.
    expect boxes(tab, ".name", households).all(name => 14.0 < name.height < 17.0)
    expect misleading(tab, households) == []
  }
}
