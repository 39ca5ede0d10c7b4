// What has been chosen in Wishes: the household, the brush and the last night.
import ../rules/dates { Span, Year }
import ../rules/plans { Color }
import ../rules/wishes { Wish }
import ./changing
import ./family

// The household that's painting is kept by its color, which stays the same when others come and go.
var chosen_color = Color.lake
pub live painter: Int = family.plan.households.find_where(it => it.color == @chosen_color) else 0

pub fn choose_painter(household: Int) { @chosen_color = family.plan.households[household].color }

pub var brush = Wish.longed_for

pub fn pick_up(wish: Wish) { @brush = wish }

var last_choice: (Year, Int)? = none

// The night that was last chosen in Wishes, unless that was in a plan for another year.
pub live last_night: Int? = if @last_choice is some((year, night)) and year == family.plan.year {
  night
} else {
  none
}

pub fn choose_night(night: Int) { @last_choice = (family.plan.year, night) }

pub fn paint_between(anchor: Int, tip: Int) {
  choose_night(tip)
  paint([Span.between(anchor, tip)])
}

fn paint(spans: [Span]) {
  (household, wish) = (@painter, @brush)
  changing.change(plan => plan.paint(household, spans, wish))
}

// Paints many nights at one click. Nobody who wants "every weekend" means those that they've marked
// impossible, so only the eraser changes them.
pub fn fill(spans: [Span]) {
  painted = family.plan.households[@painter].wishes
  var nights = List<Span>()
  for span in spans {
    for night in span.from..span.to {
      if @brush == :blank or painted[night] != :impossible {
        nights.push(Span.between(night, night))
      }
    }
  }

  paint(nights)
}
