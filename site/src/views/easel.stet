// Where a household paints its wishes: the brushes, some shortcuts, and the year.
import icons { Icon }
import ../rules/closed { counted }
import ../rules/dates { Holiday, Span, Year, nights_in, weekends }
import ../rules/plans { Household, Plan }
import ../rules/wishes { Wish, full_points, scale, total_weight }
import ../state/painting
import ./year_grid { YearGrid }

pub view Easel(plan: Plan, painter: Int) {
  household = plan.households.get(painter) else return

  <header class="sheet-header">
    <hgroup>
      <h2 class="color-{household.color.name}">
        <span class="dot"></span>" {household.name}, when would you like to go?"
      </h2>
      <p>
        "Pick a brush and drag across the nights. Every household has the same 1,000 points, so "
        "the more you paint, the less each night counts."
      </p>
      <p>
        "The page evens out points, not nights, so a household that paints few nights gets few. "
        "If other nights would do, mark them as welcome."
      </p>
    </hgroup>
  </header>
  <div class="brushes" role="group" aria-label="Brush">
    for wish in Wish.all {
      <Brush wish={wish} household={household} closed={plan.closed}/>
    }
  </div>
  <Stencils year={plan.year}/>
  <YearGrid plan={plan} painter={painter}/>
  <p class="legend color-{household.color.name}">
    <span><i class="yours"></i>"Yours, as things stand"</span>
    <span><i class="wanted"></i>"Another household longs for it"</span>
    <span>
      <i class="agreed-key"><Icon name={icons.lock}/></i>
      "Agreed, for the household of the padlock's color"
    </span>
    if not plan.closed.is_empty() {
      <span>
        <i class="closed-key"><Icon name={icons.x}/></i>
        "Closed. A wish on it is kept, and counts again if it's reopened"
      </span>
    }
    <span><b>"24"</b>"A holiday"</span>
  </p>
}

view Brush(wish: Wish, household: Household, closed: List<Span>) {
  <button
    class="plain brush"
    aria-label={wish.label}
    aria-pressed={painting.brush == wish}
    on.click={painting.pick_up(wish)}
  >
    <span class="swatch wish-{wish.name}">
      match wish {
        :longed_for => <Icon name={icons.heart}/>
        :welcome => <Icon name={icons.sun}/>
        :impossible => <Icon name={icons.ban}/>
        :blank => <Icon name={icons.eraser}/>
      }
    </span>
    <b>{wish.label}</b>
    <small>{tally(household, wish, closed)}</small>
  </button>
}

fn tally(household: Household, wish: Wish, closed: [Span]) -> Text {
  count = household.count(wish)
  nights = count.with_noun("night", "nights")
  if count == 0 or wish.weight == 0 { return nights }

  wishes = counted(household.wishes, closed)
  open = wishes.count(it => it == wish)
  if open == 0 { return count.with_noun("closed night", "closed nights") }
  tenths = scale(wish.weight, total_weight(wishes), 10 * full_points)
  worth = "{tenths / 10}.{tenths % 10} points"
  "{if open == count { nights } else { open.with_noun("open night", "open nights") }} × {worth}"
}

view Stencils(year: Year) {
  <div class="stencils" role="group" aria-label="Paint at once">
    <span class="muted">"Paint at once"</span>
    for holiday in Holiday.all {
      <button class="small" on.click={painting.fill([holiday.span(year)])}>{holiday.label}</button>
    }
    <button
      class="small"
      data-tip="Friday and Saturday nights"
      on.click={painting.fill(weekends(year))}
    >
      "Every weekend"
    </button>
    <button class="small" on.click={painting.fill([Span { from: 0, to: nights_in(year) }])}>
      "The whole year"
    </button>
  </div>
}
