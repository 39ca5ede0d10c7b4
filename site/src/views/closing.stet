// The controls in Calendar that close nights and reopen them.
import ../rules/dates { Span, Year }
import ../rules/plans { Plan }
import ../state/closing
import ./focus
import ./nights_dialog { NightsDialog, reason_for }
import ./wording { first_to_last_night }

pub view CloseButton(year: Year) {
  var is_asking = false

  <button id="close-nights" on.click={@is_asking = true}>"Close nights"</button>
  if @is_asking {
    <ClosingDialog
      year={year}
      on.done={
        @is_asking = false
        focus.keep_place(["close-nights"])
      }
      on.close={@is_asking = false}
    />
  }
}

view ClosingDialog(year: Year, on.done, on.close) {
  fn close_nights(chosen: Span?) -> Text? {
    nights = chosen else return "Choose the first and the last night."
    attempt = closing.close(nights) catch bad_dates {
      return reason_for(bad_dates, year, "the nights")
    }

    if attempt != :dropped { on.done() }
    none
  }

  <NightsDialog
    title="Close nights"
    button="Close these nights"
    year={year}
    autofocus
    use_nights={chosen => close_nights(chosen)}
    on.close={on.close()}
  >
    <p class="muted">
      "A closed night goes to nobody. Wishes on it are kept, and count again if it's reopened."
    </p>
  </NightsDialog>
}

// On paper the crosses say the same, and the list would push the year onto a second sheet.
pub view ClosedRuns(plan: Plan) {
  fn reopen(run: Span) {
    // The button is about to go, whether or not the year has to be divided again.
    Window.focus("close-nights")
    closing.reopen(run)
    focus.keep_place(["close-nights"])
  }

  <ul class="closed-runs no-print" aria-label="Closed nights">
    for run in plan.closed key run.from {
      nights = first_to_last_night(plan.year, run)
      <li>
        <span>"Closed " <b>{nights}</b></span>
        <button class="small" aria-label="Reopen {nights}" on.click={reopen(run)}>"Reopen"</button>
      </li>
    }
  </ul>
}
