// What a household feels about each night, and how that's scaled so that all count alike.
import json { Json }

// A night that's left blank is worth nothing, but it may fill out a stay that would be too short.
pub table Wish | label: Str   | weight: Int {
  longed_for   | "Longed for" | 5
  welcome      | "Welcome"    | 1
  impossible   | "Impossible" | 0
  blank        | "Don't mind" | 0
}

pub Wish is Json

// What the whole year is worth to each household, however much of it they paint.
pub const full_points = 1000

pub fn total_weight(wishes: [Wish]) -> Int {
  claim result == 5 * wishes.count(it => it == :longed_for) + wishes.count(it => it == :welcome)

  wishes.sum(wish => wish.weight)
}

// Turns `weight` out of `total` into so many out of `whole`, to the nearest one.
pub fn scale(weight: Int, total: Int, whole: Int) -> Int {
  claim if total == 0 { result == 0 }
  claim if total > 0 and weight >= 0 and whole >= 0 {
    -total < 2 * (result * total - weight * whole) <= total
  }

  if total == 0 { 0 } else { (2 * weight * whole + total) / (2 * total) }
}

// What nights of this much weight are worth to the household that painted `wishes`.
pub fn points(wishes: [Wish], weight: Int) -> Int {
  spec total = total_weight(wishes)
  claim if total > 0 and weight >= 0 { -total < 2 * (result * total - 1000 * weight) <= total }

  scale(weight, total_weight(wishes), full_points)
}

// Everyone who wants anything has the same total, and no part of the year is worth more than that.
pub proof fn everyone_has_the_same_total(wishes: [Wish], weight: Int) {
  require total_weight(wishes) > 0 and 0 <= weight <= total_weight(wishes)
  claim points(wishes, total_weight(wishes)) == 1000
  claim 0 <= points(wishes, weight) <= 1000
}

// If one household longs for just the nights that another welcomes, then any number of those nights
// is worth the same to both, on any scale.
pub proof fn longing_for_everything_adds_nothing(
  modest: [Wish],
  eager: [Wish],
  nights: u16,
  whole: Size,
) {
  require not modest.has(:longed_for)
  require eager == modest.map(wish => if wish == :welcome { Wish.longed_for } else { wish })
  claim scale(nights * Wish.longed_for.weight, total_weight(eager), whole)
    == scale(nights * Wish.welcome.weight, total_weight(modest), whole)

  prove total_weight(eager) == 5 * total_weight(modest)
}
