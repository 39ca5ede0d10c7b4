// The controls in Calendar that close nights and reopen them.
import time { Date }
import widgets/dialog
import ../rules/dates { Span, Year, night_on }
import ../rules/plans { Plan }
import ../state/closing
import ./focus
import ./night_field { NightField, backward_dates }
import ./wording { span_dates }

pub view CloseButton(year: Year) {
  var is_asking = false

  <button id="close-nights" on.click={@is_asking = true}>"Close nights"</button>
  if @is_asking {
    <ClosingDialog
      year={year}
      on.done={
        @is_asking = false
        focus.keep_place(["close-nights"])
      }
      on.close={@is_asking = false}
    />
  }
}

view ClosingDialog(year: Year, on.done, on.close) {
  var first: Date? = none
  var last: Date? = none
  var refusal: Text? = none

  fn close_nights() {
    (some(first_date), some(last_date)) = (@first, @last) else {
      @refusal = "Choose the first and the last night."
      return
    }

    nights = Span { from: night_on(year, first_date), to: night_on(year, last_date) + 1 }
    attempt = closing.close(nights) catch bad_dates {
      @refusal = match bad_dates {
        :backward => backward_dates
        :outside_the_year => "All of the nights have to be in {year}."
      }

      return
    }

    if attempt is :made | :asked { on.done() }
  }

  <dialog.Dialog aria-label="Close nights" on.close={on.close()}>
    <form novalidate on.submit={close_nights()}>
      <h2>"Close nights"</h2>
      <p class="muted">
        "A closed night goes to nobody. Wishes on it are kept, and count again if it's reopened."
      </p>
      <NightField label="First night" year={year} date={edit @first} autofocus/>
      <NightField label="Last night" year={year} date={edit @last}/>
      if @refusal is some(why) { <p class="danger" role="alert">{why}</p> }
      <footer>
        <button type="button" on.click={on.close()}>"Cancel"</button>
        <button class="primary">"Close these nights"</button>
      </footer>
    </form>
  </dialog.Dialog>
}

// On paper the crosses say the same, and the list would push the year onto a second sheet.
pub view ClosedRuns(plan: Plan) {
  fn reopen(run: Span) {
    // The button is about to go, whether or not the year has to be divided again.
    Window.focus("close-nights")
    closing.reopen(run)
    focus.keep_place(["close-nights"])
  }

  <ul class="closed-runs no-print" aria-label="Closed nights">
    for run in plan.closed key run.from {
      nights = span_dates(plan.year, run)
      <li>
        <span>"Closed " <b>{nights}</b></span>
        <button class="small" aria-label="Reopen {nights}" on.click={reopen(run)}>"Reopen"</button>
      </li>
    }
  </ul>
}
