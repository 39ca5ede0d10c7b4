// The controls in Calendar that agree stays and release them.
import icons { Icon }
import widgets/dialog
import ../rules/dates { date_of }
import ../rules/division { Division, Stay }
import ../rules/plans { Plan }
import ../state/agreeing
import ../state/family
import ./focus
import ./new_stay_dialog { NewStayDialog }
import ./wording { arrival_to_departure, stay_name }

fn toggle(stay: Stay, shown: Division) {
  if family.plan.agreed.has(stay) {
    agreeing.release([stay])
  } else {
    agreeing.agree(stay, shown) catch _ { panic("a stay on the calendar can always be agreed") }
  }
}

pub view AgreeButtons(plan: Plan, made: Division) {
  var is_asking = false

  <button id="agree-a-stay" on.click={@is_asking = true}>"Agree a stay"</button>
  <button disabled={plan.agreed.size == made.stays.size} on.click={agreeing.agree_all(made)}>
    "Agree all"
  </button>
  <button
    disabled={plan.agreed.is_empty()}
    on.click={
      agreeing.release(plan.agreed)
      focus.keep_place(["agree-a-stay"])
    }
  >
    "Release all"
  </button>
  if @is_asking {
    <NewStayDialog
      plan={plan}
      made={made}
      on.agree={
        @is_asking = false
        focus.keep_place(["agree-a-stay"])
      }
      on.close={@is_asking = false}
    />
  }
}

// A stay's mark in a list, which is also the button that agrees it or releases it.
pub view Padlock(plan: Plan, made: Division, stay: Stay) {
  live is_agreed = plan.agreed.has(stay)
  live verb = if @is_agreed { "Release" } else { "Agree" }
  live id: HtmlName = "stay-{stay.household}-{stay.from}"

  <button
    id={@id}
    class="plain padlock"
    class.agreed={@is_agreed}
    aria-label="{@verb} {stay_name(plan, stay)}"
    data-tip="{@verb} this stay"
    on.click={
      toggle(stay, made)
      focus.keep_place([@id, "stays-{stay.household}"])
    }
  >
    <Icon name={if @is_agreed { icons.lock } else { icons.lock_open }}/>
  </button>
}

// What a click on a bar opens. A bar is small, so one slip of a finger mustn't release its stay.
pub view StayDialog(plan: Plan, made: Division, stay: Stay, on.close) {
  is_agreed = plan.agreed.has(stay)

  <dialog.Dialog aria-label={stay_name(plan, stay)} on.close={on.close()}>
    <form
      on.submit={
        toggle(stay, made)
        focus.keep_place(["planner-{date_of(plan.year, stay.from).month}"])
        on.close()
      }
    >
      <h2>{plan.households[stay.household].name}</h2>
      <p>"{arrival_to_departure(plan.year, stay)}, {stay.nights().with_noun("night", "nights")}"</p>
      <p class="muted">
        if is_agreed {
          "This stay is agreed. If you release it, it and other stays may move."
        } else {
          "This stay may move when anyone's wishes change. Once it's agreed, it won't."
        }
      </p>
      <footer>
        <button type="button" on.click={on.close()}>"Cancel"</button>
        <button class="primary" autofocus>
          if is_agreed { "Release" } else { "Agree" }
        </button>
      </footer>
    </form>
  </dialog.Dialog>
}
