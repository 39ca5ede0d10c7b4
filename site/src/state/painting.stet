// The brush, which paints the wishes of whichever household is chosen.
import ../rules/dates { Span }
import ../rules/wishes { Wish }
import ./family

pub var brush = Wish.longed_for

pub fn pick_up(wish: Wish) { @brush = wish }

pub fn paint(spans: [Span]) {
  (household, wish) = (family.chosen, @brush)
  family.change(plan => plan.paint(household, spans, wish))
}

// Paints many nights at one click. Nobody who wants "every weekend" means those that they've marked
// impossible, so only the eraser changes them.
pub fn fill(spans: [Span]) {
  painted = family.plan.households[family.chosen].wishes
  var nights = List<Span>()
  for span in spans {
    for night in span.from..span.to {
      if @brush == :blank or painted[night] != :impossible {
        nights.push(Span.between(night, night))
      }
    }
  }

  paint(nights)
}
