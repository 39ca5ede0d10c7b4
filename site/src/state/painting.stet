// The brush, which paints the wishes of whichever household is chosen.
import ../rules/dates { Span, Year }
import ../rules/wishes { Wish }
import ./family

pub var brush = Wish.longed_for

pub fn pick_up(wish: Wish) { @brush = wish }

var last_choice: (Year, Int)? = none

// The night that was last chosen in Wishes, unless that was in a plan for another year.
pub live last_night: Int? = if @last_choice is some((year, night)) and year == family.plan.year {
  night
} else {
  none
}

pub fn choose(night: Int) { @last_choice = (family.plan.year, night) }

pub fn paint_between(anchor: Int, tip: Int) {
  choose(tip)
  paint([Span.between(anchor, tip)])
}

fn paint(spans: [Span]) {
  (household, wish) = (family.chosen, @brush)
  family.change(plan => plan.paint(household, spans, wish))
}

// Paints many nights at one click. Nobody who wants "every weekend" means those that they've marked
// impossible, so only the eraser changes them.
pub fn fill(spans: [Span]) {
  painted = family.plan.households[family.chosen].wishes
  var nights = List<Span>()
  for span in spans {
    for night in span.from..span.to {
      if @brush == :blank or painted[night] != :impossible {
        nights.push(Span.between(night, night))
      }
    }
  }

  paint(nights)
}
