// Twelve months to paint on, with a mouse, a finger or the keyboard.
import icons { Icon }
import page
import ../rules/closed { is_closed }
import ../rules/dates { Span, Year, date_of, holiday_on, months, nights_in, weekday_of, written }
import ../rules/plans { Plan }
import ../state/asking
import ../state/outcome
import ../state/painting

// A stroke covers every night between its ends, as a selection of text does. It's only a preview
// until the pointer is let go. The pointer came down at `x` and `y`.
data Stroke { pointer: Int, is_finger: Bool, x: F64, y: F64, anchor: Int, tip: Int, is_drag: Bool }

// Whether the pointer has set off on a drag, and not just slipped. Chromium lets a tap slip by 15
// pixels, and a finger that sets off up or down is about to scroll.
fn Stroke.sets_off(self, event: PointerEvent) -> Bool {
  (across, down) = ((event.client_x - @x).abs(), (event.client_y - @y).abs())
  if event.touch and down > across { return false }
  across.hypot(down) >= if @is_finger { 16.0 } else { 4.0 }
}

// A finger that isn't dragged may only be stopping a scroll. The browser knows, and sends a click
// if it was a tap.
fn Stroke.needs_a_click(self) -> Bool { @is_finger and not @is_drag }

pub view YearGrid(plan: Plan, painter: Int) {
  var stroke: Stroke? = none
  var lifted: Stroke? = none

  // The one night that the Tab key stops at.
  live cursor = painting.last_night else 0
  live wet: Span? = if @stroke is some(stroke) and not stroke.needs_a_click() {
    Span.between(stroke.anchor, stroke.tip)
  } else {
    none
  }

  // A stroke that was begun on one calendar mustn't land on another, as it could after Undo. Nor
  // may it go on behind a question. It outlasts a house rule, which its own press may have
  // finished.
  task drop_stroke {
    restart on plan.cabin, plan.year, plan.households, painter, asking.proposal

    @stroke = none
  }

  fn begin(night: Int, event: PointerEvent) {
    if event.button != 0 { return }
    anchor = if event.shift { painting.last_night else night } else { night }
    @stroke = Stroke {
      pointer: event.id,
      // A pen scrolls the page as a finger does.
      is_finger: event.touch or event.pen,
      x: event.client_x,
      y: event.client_y,
      anchor,
      tip: night,
      is_drag: false,
    }

    @lifted = none
  }

  fn extend(event: PointerEvent) {
    begun = @stroke else return
    if begun.pointer != event.id { return }
    if not begun.is_drag and not begun.sets_off(event) { return }
    @stroke = Stroke { ..begun, tip: night_under(plan.year, event) else begun.tip, is_drag: true }
  }

  fn finish(event: PointerEvent) {
    begun = @stroke else return
    if begun.pointer != event.id { return }
    @stroke = none
    if begun.needs_a_click() {
      @lifted = begun
    } else {
      painting.paint_between(begun.anchor, begun.tip)
    }
  }

  fn click(night: Int, event: PointerEvent) {
    // A click that no pointer made comes from the keyboard or a screen reader.
    if event.click_count == 0 {
      painting.paint_between(night, night)
    } else if @lifted.take() is some(tap) and tap.tip == night {
      painting.paint_between(tap.anchor, tap.tip)
    }
  }

  fn press(night: Int, event: KeyEvent) {
    next = (night + (step_of(event.key) else return)).clamp(0, nights_in(plan.year) - 1)
    event.prevent_default()
    if event.shift { painting.paint_between(night, next) } else { painting.choose_night(next) }
    Window.focus("night-{next}")
  }

  <div
    class="year color-{plan.households.get(painter)?.color.name else "lake"}"
    on.pointermove={extend(event)}
    on.pointerup={finish(event)}
    on.pointercancel={@stroke = none}
    on.keydown.escape={@stroke = none}
  >
    for index, month in months(plan.year) key index {
      <section>
        <MonthHeading year={plan.year} month={month}/>
        <div class="nights" id="month-{index}" style.--offset={weekday_of(plan.year, month.from)}>
          for night in month.from..month.to {
            <Night
              plan={plan}
              painter={painter}
              night={night}
              is_wet={@wet?.covers(night) else false}
              tabindex={if night == @cursor { 0 } else { -1 }}
              on.pointerdown={begin(night, event)}
              on.pointermove={}
              on.click={click(night, event)}
              on.keydown={press(night, event)}
            />
          }
        </div>
      </section>
    }
  </div>
}

table step_of(key_name: Str) -> Int? {
  "ArrowLeft"  => -1
  "ArrowRight" => 1
  "ArrowUp"    => -7
  "ArrowDown"  => 7
  else         => none
}

// The night where a drag began gets all of its events, so the one under the pointer has to be found
// by measuring. Each month is drawn seven nights wide and six high.
fn night_under(year: Year, event: PointerEvent) -> Int? {
  for index, month in months(year) {
    box = page.rect("#month-{index}") else continue
    across = (event.client_x - box.x) / box.width
    down = (event.client_y - box.y) / box.height
    if not (0.0 <= across < 1.0 and 0.0 <= down < 1.0) { continue }
    cell =
      7 * (6.0 * down).floor().to_int_clamped(0, 5) + (7.0 * across).floor().to_int_clamped(0, 6)
    return (month.from + cell - weekday_of(year, month.from)).clamp(month.from, month.to - 1)
  }

  none
}

view MonthHeading(year: Year, month: Span) {
  name = written(year, month.from, "%B")

  <h3>
    <button
      class="plain"
      aria-label="Paint all of {name}"
      data-tip="Paint all of {name}"
      on.click={painting.fill([month])}
    >
      {name}
    </button>
  </h3>
  <div class="weekdays" aria-hidden="true">
    for weekday in 0..7 { <span>{"MTWTFSS"[weekday..weekday + 1]}</span> }
  </div>
}

view Night(plan: Plan, painter: Int, night: Int, is_wet: Bool, ...button) {
  live dry = plan.households.get(painter)?.wishes.get(night) else :blank
  live wish = if is_wet { painting.brush } else { @dry }
  live longing = plan.households.count(household => household.wishes.get(night) == :longed_for)
  live agreed = plan.agreed.first_where(stay => stay.covers(night))
  live is_shut = is_closed(plan.closed, night)
  live note = if @agreed is some(stay) {
    ", agreed for {plan.households[stay.household].name}"
  } else if @is_shut {
    ", closed"
  } else {
    ""
  }

  <button
    id="night-{night}"
    class="plain night wish-{@wish.name}"
    class.holiday={holiday_on(plan.year, night) is not none}
    class.yours={outcome.current?.made.stay_on(night)?.household == painter}
    class.wanted={@longing > (if @dry == :longed_for { 1 } else { 0 })}
    aria-label="{written(plan.year, night, "%A %-d %B")}: {@wish.label}{@note}"
    ...
  >
    {written(plan.year, night, "%-d")}
    if @agreed is some(stay) {
      <span
        class="agreed color-{plan.households[stay.household].color.name}"
        class.first={night == stay.from}
        class.last={night == stay.to - 1}
      >
        if night == stay.from or date_of(plan.year, night).day == 1 { <Icon name={icons.lock}/> }
      </span>
    }
    if @is_shut {
      <svg class="closed" viewBox="0 0 20 20" preserveAspectRatio="none" aria-hidden="true">
        <path d="M2 2 5 5M18 2 15 5M2 18 5 15M18 18 15 15"/>
        <path d="M5 5 15 15M15 5 5 15" opacity=".2"/>
      </svg>
    }
  </button>
}
