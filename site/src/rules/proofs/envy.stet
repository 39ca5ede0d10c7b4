// Adding up a share stay by stay gives the same as counting it night by night, since no two stays
// share a night.
part of envy

spec fn weight_until(stays: [Stay], wishes: [Wish], holder: Int, end: Int) -> Int {
  range_list(0, end).sum(night => weight_on(stays, wishes, holder, night))
}

// One more stay adds just its own nights.
proof fn last_stay_adds_its_nights(stays: [Stay], wishes: [Wish], holder: Int, end: Int) {
  require stays.size > 0 and 0 <= end <= wishes.size

  spec last = stays[stays.size - 1]
  spec rest = stays[..stays.size - 1]

  require 0 <= last.from <= last.to
  require every stay in rest { not stay.overlaps(last) }

  claim weight_until(stays, wishes, holder, end)
    == weight_until(rest, wishes, holder, end)
      + if last.household == holder {
        wishes[min(last.from, end)..min(last.to, end)].sum(wish => wish.weight)
      } else {
        0
      }

  if end > 0 { last_stay_adds_its_nights(stays, wishes, holder, end - 1) }
}

pub proof fn stays_add_up_by_night(stays: [Stay], wishes: [Wish], holder: Int) {
  require every stay in stays { 0 <= stay.from <= stay.to <= wishes.size }
  require every i, a in stays {
    every j, b in stays { i == j or not a.overlaps(b) }
  }

  claim weight_by_night(stays, wishes, holder) == stays.sum(stay => if stay.household == holder {
    wishes[stay.from..stay.to].sum(wish => wish.weight)
  } else {
    0
  })

  if stays.size > 0 {
    stays_add_up_by_night(stays[..stays.size - 1], wishes, holder)
    last_stay_adds_its_nights(stays, wishes, holder, wishes.size)
  }
}

// A night is in one household's share, or else it's free.
proof fn night_is_counted_once(stays: [Stay], wishes: [Wish], night: Int, households: Int) {
  require 0 <= night < wishes.size and households >= 0
  require are_apart(stays)
  require every stay in stays { stay.household >= 0 }

  spec is_held = any stay in stays { stay.from <= night < stay.to and stay.household < households }
  claim range_list(0, households).sum(holder => weight_on(stays, wishes, holder, night))
    == if is_held { wishes[night].weight } else { 0 }

  if households > 0 { night_is_counted_once(stays, wishes, night, households - 1) }
}

// The shares and the free nights make up the whole year.
proof fn year_is_shared_or_free(stays: [Stay], wishes: [Wish], households: Int) {
  require households >= 0 and are_apart(stays)
  require every stay in stays { 0 <= stay.household < households }
  claim range_list(0, households).sum(holder => weight_by_night(stays, wishes, holder))
    == wishes.sum(wish => wish.weight) - free_weight(stays, wishes)

  prove every night in 0..wishes.size {
    range_list(0, households).sum(holder => weight_on(stays, wishes, holder, night))
      == held_weight_on(stays, wishes, night)
  } by {
    night_is_counted_once(stays, wishes, night, households)
  }

  sum_by_rows_or_columns(
    range_list(0, households),
    range_list(0, wishes.size),
    (holder, night) => weight_on(stays, wishes, holder, night),
    holder => weight_by_night(stays, wishes, holder),
    night => held_weight_on(stays, wishes, night),
  )
}

spec fn held_weight_on(stays: [Stay], wishes: [Wish], night: Int) -> Int {
  if is_free(stays, night) { 0 } else { wishes.get(night)?.weight else 0 }
}

spec fn are_apart(stays: [Stay]) -> Bool {
  every i, a in stays {
    every j, b in stays { i == j or a.to <= b.from or b.to <= a.from }
  }
}
