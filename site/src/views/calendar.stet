// The result, laid out as a wall planner to print and pin up in the cabin.
import icons { Icon }
import ../rules/closed { is_closed }
import ../rules/dates {
  Holiday, Span, date_of, holiday_on, is_weekend, months, weekday_of, written,
}
import ../rules/division { Division, Stay }
import ../rules/plans { Plan }
import ./agreeing { AgreeButtons, Padlock, StayDialog }
import ./closing { CloseButton, ClosedRuns }
import ./wording { arrival_to_departure, first_to_last_night, holiday_sharing, short_names }

// A month that starts on a Sunday needs six empty columns, and then one for each of its nights.
const columns = 37

pub view Calendar(plan: Plan, made: Division) {
  var opened: Stay? = none
  live short = short_names(plan)

  <header class="sheet-header">
    <hgroup>
      <h2>"{plan.cabin}, {plan.year}"</h2>
      <p>"Each date is a night at the cabin. You leave on the morning after your last one."</p>
    </hgroup>
    <div class="row no-print">
      <CloseButton year={plan.year}/>
      <AgreeButtons plan={plan} made={made}/>
      <button class="primary" on.click={Window.print()}><Icon name={icons.printer}/>"Print"</button>
    </div>
  </header>
  <p class="key" class.no-print={plan.agreed.is_empty()}>
    <span class="agreed-key"><Icon name={icons.lock}/></span>
    <span>
      "A padlock and a frame mark an agreed stay, which won't move. Other stays may. "
      <span class="no-print">
        "To agree or release one, choose its bar, or its padlock in the lists."
      </span>
    </span>
  </p>
  if not plan.closed.is_empty() {
    <p class="key">
      <span class="closed-key"><Icon name={icons.x}/></span>
      "A cross marks a closed night, which goes to nobody."
    </p>
    <ClosedRuns plan={plan}/>
  }
  <div class="planner">
    <div class="planner-weekdays" aria-hidden="true"><Weekdays count={columns}/></div>
    for month in months(plan.year) key month.from {
      <PlannerMonth plan={plan} made={made} short={@short} month={month} on.open={@opened = value}/>
    }
  </div>
  <p class="key short-names">
    "Where a name doesn't fit:"
    for at, household in plan.households { <span><b>{@short[at]}</b>" {household.name}"</span> }
  </p>
  if @opened is some(stay) and made.stays.has(stay) {
    <StayDialog plan={plan} made={made} stay={stay} on.close={@opened = none}/>
  }
  <dl class="holidays">
    for holiday in Holiday.all {
      span = holiday.span(plan.year)
      <div>
        <dt>"{holiday.label} " <small>{first_to_last_night(plan.year, span)}</small></dt>
        for line in holiday_sharing(plan, made, span) { <dd>{line}</dd> }
      </div>
    }
  </dl>
  <div class="stay-lists">
    for at, household in plan.households {
      <section id="stays-{at}" class="color-{household.color.name}" tabindex="-1">
        <h3><span class="dot"></span>{household.name}</h3>
        <StayList plan={plan} made={made} stays={made.stays_of(at)}/>
      </section>
    }
  </div>
}

view Weekdays(count: Int) {
  for column in 0..count {
    <span class.weekend={is_weekend(column % 7)}>{"MTWTFSS"[column % 7..column % 7 + 1]}</span>
  }
}

view PlannerMonth(plan: Plan, made: Division, short: List<Text>, month: Span, on.open: Stay) {
  <section
    id="planner-{date_of(plan.year, month.from).month}"
    class="planner-month"
    tabindex="-1"
    style.--offset={weekday_of(plan.year, month.from)}
  >
    <h3>{written(plan.year, month.from, "%b")}</h3>
    <div class="month-weekdays" aria-hidden="true"><Weekdays count={7}/></div>
    for night in month.from..month.to {
      held = made.stay_on(night)
      is_agreed = held is some(stay) and plan.agreed.has(stay)
      <div
        class="planner-night"
        class.agreed={is_agreed}
        class.weekend={is_weekend(weekday_of(plan.year, night))}
        class.holiday={holiday_on(plan.year, night) is not none}
        data-night={night}
        // The keyboard has the padlocks in the lists.
        role="presentation"
        on.click={if held is some(stay) { on.open(stay) }}
      >
        <span class="date">
          if is_agreed and (night == month.from or night == held?.from) {
            <Icon name={icons.lock}/>
          }
          "{night - month.from + 1}"
        </span>
        if held is some(stay) {
          <Bar plan={plan} short={short} stay={stay} night={night} month={month}/>
        } else if is_closed(plan.closed, night) {
          <span class="closed" role="img" aria-label="Closed" data-tip="Closed">
            <Icon name={icons.x}/>
          </span>
        }
      </div>
    }
  </section>
}

// One night's piece of a stay's bar. The first piece in a month has the name, which runs on over
// the others. On a phone a month wraps into weeks, so there it has only the rest of the week. If
// the name doesn't fit there, the styles show the short one instead.
view Bar(plan: Plan, short: List<Text>, stay: Stay, night: Int, month: Span) {
  household = plan.households.get(stay.household) else return
  left_in_month = min(stay.to, month.to) - night
  note = if plan.agreed.has(stay) { ", agreed" } else { "" }

  <span
    class="bar color-{household.color.name}"
    class.first={night == stay.from}
    class.last={night == stay.to - 1}
    data-tip="{household.name}: {arrival_to_departure(plan.year, stay)}{note}"
  >
    if night == max(stay.from, month.from) {
      <span
        class="label"
        style.--month-room={left_in_month}
        style.--week-room={min(left_in_month, 7 - weekday_of(plan.year, night))}
      >
        <span class="names">
          <b>{household.name}</b>
          <span class="short" aria-hidden="true"><span>{short[stay.household]}</span></span>
        </span>
      </span>
    }
  </span>
}

view StayList(plan: Plan, made: Division, stays: List<Stay>) {
  if stays.is_empty() {
    <p class="muted">"No stays this year."</p>
    return
  }

  <p class="muted">
    "{stays.sum(stay => stay.nights()).with_noun("night", "nights")} in {stays.size.with_noun("stay", "stays")}"
  </p>
  <ul>
    for stay in stays key stay.from {
      <li class.agreed={plan.agreed.has(stay)}>
        <span>"{arrival_to_departure(plan.year, stay)} "</span>
        <small>{stay.nights().with_noun("night", "nights")}</small>
        <Padlock plan={plan} made={made} stay={stay}/>
      </li>
    }
  </ul>
}
