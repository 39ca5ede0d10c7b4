// Looking at two stays at a time finds every swap that would give a better division.
part of swaps

proof fn no_swap_is_missed(made: Division) {
  require every a in made.stays {
    every b in made.stays { not is_good_swap(made, a, b) }
  }

  claim has_no_swap_left(made)

  prove every after: Division {
    every a in made.stays {
      every b in made.stays {
        if is_swapped(after, made, a, b) {
          gain(after, made, a.household) <= 0 or gain(after, made, b.household) < 0
        }
      }
    }
  } by {
    if is_swapped(after, made, a, b) {
      // The same holds for each of the two households.
      only_the_two_stays_count(after, made, a, b, a.household)
      only_the_two_stays_count(after, made, a, b, b.household)
      if a.household != b.household {
        swap_keeps_the_rules(after, made, a, b)
        swap_keeps_the_rules(after, made, b, a)
      }
    }
  }
}

proof fn only_the_two_stays_count(after: Division, made: Division, a: Stay, b: Stay, who: Int) {
  require made.stays.has(a) and made.stays.has(b) and is_swapped(after, made, a, b)
  require who == a.household or who == b.household
  claim gain(after, made, who)
    == (if who == a.household { gain_by(made.terms, a, b) } else { 0 })
      + (if who == b.household { gain_by(made.terms, b, a) } else { 0 })

  spec wishes = made.terms.wishes[who]
  stays_add_up_by_night(made.stays, wishes, who)
  stays_add_up_by_night(after.stays, wishes, who)
  permutation_sum(
    after.stays + [a, b],
    made.stays + [in_place_of(a, b), in_place_of(b, a)],
    stay => if stay.household == who {
      wishes[stay.from..stay.to].sum(wish => wish.weight)
    } else {
      0
    },
  )
}

proof fn swap_keeps_the_rules(after: Division, made: Division, a: Stay, b: Stay) {
  require made.stays.has(a) and made.stays.has(b) and is_swapped(after, made, a, b)
  require a.household != b.household
  claim can_move(made, a, b)
}
