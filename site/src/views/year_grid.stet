// Twelve months to paint on, with a mouse, a finger or the keyboard.
import icons { Icon }
import page
import ../rules/closed { is_closed }
import ../rules/dates { Span, Year, date_of, holiday_on, months, nights_in, weekday_of, written }
import ../rules/plans { Plan }
import ../state/asking
import ../state/outcome
import ../state/painting
import ./gesture { Gesture }

pub view YearGrid(plan: Plan, painter: Int) {
  var under_way = Gesture.idle
  live wet = @under_way.preview()

  // The one night that the Tab key stops at.
  live cursor = painting.last_night else 0

  // A stroke that was begun on one calendar mustn't land on another, as it could after Undo. Nor
  // may it go on behind a question. It outlasts a house rule, which its own press may have
  // finished.
  task drop_stroke {
    restart on plan.cabin, plan.year, plan.households, painter, asking.proposal

    @under_way.give_up()
  }

  fn begin(night: Int, event: PointerEvent) {
    if event.button != 0 { return }
    anchor = if event.shift { painting.last_night else night } else { night }
    @under_way.press(event, anchor, night)
  }

  fn extend(event: PointerEvent) {
    if @under_way.is_dragged_by(event) { @under_way.drag_to(night_under(plan.year, event)) }
  }

  fn finish(event: PointerEvent) {
    if @under_way.lift(event) is some(stroke) { painting.paint_between(stroke.anchor, stroke.tip) }
  }

  fn click(night: Int, event: PointerEvent) {
    // A click that no pointer made comes from the keyboard or a screen reader.
    if event.click_count == 0 {
      painting.paint_between(night, night)
    } else if @under_way.click(night) is some(tap) {
      painting.paint_between(tap.anchor, tap.tip)
    }
  }

  fn press(night: Int, event: KeyEvent) {
    next = (night + (step_of(event.key) else return)).clamp(0, nights_in(plan.year) - 1)
    event.prevent_default()
    if event.shift { painting.paint_between(night, next) } else { painting.choose_night(next) }
    Window.focus("night-{next}")
  }

  <div
    class="year color-{plan.households.get(painter)?.color.name else "lake"}"
    on.pointermove={extend(event)}
    on.pointerup={finish(event)}
    on.pointercancel={@under_way.give_up()}
    on.keydown.escape={@under_way.give_up()}
  >
    for index, month in months(plan.year) key index {
      <section>
        <MonthHeading year={plan.year} month={month}/>
        <div class="nights" id="month-{index}" style.--offset={weekday_of(plan.year, month.from)}>
          for night in month.from..month.to {
            <Night
              plan={plan}
              painter={painter}
              night={night}
              is_wet={@wet?.covers(night) else false}
              tabindex={if night == @cursor { 0 } else { -1 }}
              on.pointerdown={begin(night, event)}
              // With this handler too, a night captures the pointer that comes down on it, so the
              // year hears the moves and the lifting even outside its own edges.
              on.pointermove={}
              on.click={click(night, event)}
              on.keydown={press(night, event)}
            />
          }
        </div>
      </section>
    }
  </div>
}

table step_of(key_name: Str) -> Int? {
  "ArrowLeft"  => -1
  "ArrowRight" => 1
  "ArrowUp"    => -7
  "ArrowDown"  => 7
  else         => none
}

// The night where a drag began gets all of its events, so the one under the pointer has to be found
// by measuring. Each month is drawn seven nights wide and six high.
fn night_under(year: Year, event: PointerEvent) -> Int? {
  for index, month in months(year) {
    box = page.rect("#month-{index}") else continue
    across = (event.client_x - box.x) / box.width
    down = (event.client_y - box.y) / box.height
    if not (0.0 <= across < 1.0 and 0.0 <= down < 1.0) { continue }
    cell =
      7 * (6.0 * down).floor().to_int_clamped(0, 5) + (7.0 * across).floor().to_int_clamped(0, 6)
    return (month.from + cell - weekday_of(year, month.from)).clamp(month.from, month.to - 1)
  }

  none
}

view MonthHeading(year: Year, month: Span) {
  name = written(year, month.from, "%B")

  <h3>
    <button
      class="plain"
      aria-label="Paint all of {name}"
      data-tip="Paint all of {name}"
      on.click={painting.fill([month])}
    >
      {name}
    </button>
  </h3>
  <div class="weekdays" aria-hidden="true">
    for weekday in 0..7 { <span>{"MTWTFSS"[weekday..weekday + 1]}</span> }
  </div>
}

view Night(plan: Plan, painter: Int, night: Int, is_wet: Bool, ...button) {
  live dry = plan.households.get(painter)?.wishes.get(night) else :blank
  live wish = if is_wet { painting.brush } else { @dry }
  live longing = plan.households.count(household => household.wishes.get(night) == :longed_for)
  live agreed = plan.agreed.first_where(stay => stay.covers(night))
  live is_shut = is_closed(plan.closed, night)
  live note = if @agreed is some(stay) {
    ", agreed for {plan.households[stay.household].name}"
  } else if @is_shut {
    ", closed"
  } else {
    ""
  }

  <button
    id="night-{night}"
    class="plain night wish-{@wish.name}"
    class.holiday={holiday_on(plan.year, night) is not none}
    class.yours={outcome.current?.made.stay_on(night)?.household == painter}
    class.wanted={@longing > (if @dry == :longed_for { 1 } else { 0 })}
    aria-label="{written(plan.year, night, "%A %-d %B")}: {@wish.label}{@note}"
    ...
  >
    {written(plan.year, night, "%-d")}
    if @agreed is some(stay) {
      <span
        class="agreed color-{plan.households[stay.household].color.name}"
        class.first={night == stay.from}
        class.last={night == stay.to - 1}
      >
        if night == stay.from or date_of(plan.year, night).day == 1 { <Icon name={icons.lock}/> }
      </span>
    }
    if @is_shut {
      <svg class="closed" viewBox="0 0 20 20" preserveAspectRatio="none" aria-hidden="true">
        <path d="M2 2 5 5M18 2 15 5M2 18 5 15M18 18 15 15"/>
        <path d="M5 5 15 15M15 5 5 15" opacity=".2"/>
      </svg>
    }
  </button>
}
