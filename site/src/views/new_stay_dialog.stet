// Agreeing a stay by its dates, whether or not the calendar has it.
import time { Date }
import widgets/dialog
import ../rules/agreed { Objection }
import ../rules/dates { night_on, written }
import ../rules/division { Division, Stay }
import ../rules/plans { Plan }
import ../state/agreeing
import ../state/family
import ../state/painting
import ./night_field { NightField, backward_dates }
import ./wording { stay_nights }

pub view NewStayDialog(plan: Plan, made: Division, on.agree, on.close) {
  // The household is kept by its color, since another tab may move it while the dialog is open.
  var color = family.plan.households[painting.painter].color
  var first: Date? = none
  var last: Date? = none
  var refusal: Text? = none

  fn agree() {
    (some(household), some(first_date), some(last_date)) = (
      plan.households.find_where(it => it.color == @color),
      @first,
      @last,
    ) else {
      @refusal = "Choose a household, and its first and last night."
      return
    }

    stay = Stay {
      household,
      from: night_on(plan.year, first_date),
      to: night_on(plan.year, last_date) + 1,
    }

    attempt = agreeing.agree(stay, made) catch objection {
      @refusal = reason(plan, stay, objection)
      return
    }

    if attempt != :dropped { on.agree() }
  }

  <dialog.Dialog aria-label="Agree a stay" on.close={on.close()}>
    <form novalidate on.submit={agree()}>
      <h2>"Agree a stay"</h2>
      <p class="muted">"Its nights needn't be painted. Stays that aren't agreed will make way."</p>
      <label>
        "Household"
        <select autofocus value={edit @color}>
          for household in plan.households {
            <option value={household.color.name}>{household.name}</option>
          }
        </select>
      </label>
      <NightField label="First night" year={plan.year} date={edit @first}/>
      <NightField label="Last night" year={plan.year} date={edit @last}/>
      if @refusal is some(why) { <p class="danger" role="alert">{why}</p> }
      <footer>
        <button type="button" on.click={on.close()}>"Cancel"</button>
        <button class="primary">"Agree"</button>
      </footer>
    </form>
  </dialog.Dialog>
}

fn reason(plan: Plan, stay: Stay, objection: Objection) -> Text {
  name = plan.households[stay.household].name
  length = "That's {stay.nights().with_noun("night", "nights")}"
  match objection {
    :backward => backward_dates
    :outside_the_year => "All of a stay's nights have to be in {plan.year}."
    :too_short => "{length}, and the shortest stay is {plan.lengths.shortest}."
    :too_long => "{length}, and the longest stay is {plan.lengths.longest}."
    :closed_night(night) => "The cabin is closed on {written(plan.year, night, "%-d %B")}."
    :impossible_night(night) => "{name} marked {written(plan.year, night, "%-d %B")} impossible."
    :already_agreed => "That stay is already agreed."
    :shares_a_night(other) => "That shares a night with {stay_nights(plan.year, other)}, which is agreed for {plan.households[other.household].name}."
    :back_to_back(other) =>
      "That's back to back with {stay_nights(plan.year, other)}, which is also agreed for {name}."
  }
}
