// The result, laid out as a wall planner to print and pin up in the cabin.
import icons { Icon }
import ../rules/dates { Holiday, Span, holiday_on, months, weekday_of, written }
import ../rules/division { Division, Stay }
import ../rules/plans { Plan }
import ./wording { holiday_sharing, span_dates, stay_dates }

// A month that starts on a Sunday needs six empty columns, and then one for each of its nights.
const columns = 37

pub view Calendar(plan: Plan, made: Division) {
  <header class="sheet-header">
    <hgroup>
      <h2>"{plan.cabin}, {plan.year}"</h2>
      <p>"Each date is a night at the cabin. You leave on the morning after your last one."</p>
    </hgroup>
    <div class="row no-print">
      <button class="primary" on.click={Window.print()}><Icon name={icons.printer}/>"Print"</button>
    </div>
  </header>
  <div class="planner">
    <div class="planner-weekdays" aria-hidden="true">
      for column in 0..columns {
        <span class.weekend={column % 7 >= 5}>{"MTWTFSS"[column % 7..column % 7 + 1]}</span>
      }
    </div>
    for month in months(plan.year) key month.from {
      <PlannerMonth plan={plan} made={made} month={month}/>
    }
  </div>
  <dl class="holidays">
    for holiday in Holiday.all {
      span = holiday.span(plan.year)
      <div>
        <dt>"{holiday.label} " <small>{span_dates(plan.year, span)}</small></dt>
        for line in holiday_sharing(plan, made, span) { <dd>{line}</dd> }
      </div>
    }
  </dl>
  <div class="stay-lists">
    for at, household in plan.households {
      <section class="color-{household.color.name}">
        <h3><span class="dot"></span>{household.name}</h3>
        <StayList plan={plan} stays={made.stays_of(at)}/>
      </section>
    }
  </div>
}

view PlannerMonth(plan: Plan, made: Division, month: Span) {
  <section class="planner-month" style.--offset={weekday_of(plan.year, month.from)}>
    <h3>{written(plan.year, month.from, "%b")}</h3>
    for night in month.from..month.to {
      weekday = weekday_of(plan.year, night)
      <div
        class="planner-night"
        class.weekend={weekday >= 5}
        class.holiday={holiday_on(plan.year, night) is not none}
        data-night={night}
      >
        <span class="date">"{night - month.from + 1}"</span>
        if made.stay_on(night) is some(stay) {
          <Bar plan={plan} stay={stay} night={night} month={month}/>
        }
      </div>
    }
  </section>
}

// One night's piece of a stay's bar. The first piece in a month has the name, which runs on over
// the others. On a phone a month wraps into weeks, so there it has only the rest of the week.
view Bar(plan: Plan, stay: Stay, night: Int, month: Span) {
  household = plan.households.get(stay.household) else return
  left_in_month = min(stay.to, month.to) - night

  <span
    class="bar color-{household.color.name}"
    class.first={night == stay.from}
    class.last={night == stay.to - 1}
    data-tip="{household.name}: {stay_dates(plan.year, stay)}"
  >
    if night == max(stay.from, month.from) {
      <b
        style.--month-room={left_in_month}
        style.--week-room={min(left_in_month, 7 - weekday_of(plan.year, night))}
      >
        {household.name}
      </b>
    }
  </span>
}

view StayList(plan: Plan, stays: List<Stay>) {
  if stays.is_empty() {
    <p class="muted">"No stays this year."</p>
    return
  }

  <p class="muted">
    "{stays.sum(stay => stay.nights()).with_noun("night", "nights")} in {stays.size.with_noun("stay", "stays")}"
  </p>
  <ul>
    for stay in stays key stay.from {
      <li>
        <span>"{stay_dates(plan.year, stay)} "</span>
        <small>{stay.nights().with_noun("night", "nights")}</small>
      </li>
    }
  </ul>
}
