// Agreeing a stay by its dates, whether or not the calendar has it.
import ../rules/agreed { Objection }
import ../rules/dates { Span, written }
import ../rules/division { Division, Stay }
import ../rules/plans { Plan }
import ../state/agreeing
import ../state/family
import ../state/painting
import ./nights_dialog { NightsDialog, reason_for }
import ./wording { first_to_last_night }

pub view NewStayDialog(plan: Plan, made: Division, on.agree, on.close) {
  // The household is kept by its color, since another tab may move it while the dialog is open.
  var color = family.plan.households[painting.painter].color

  fn agree(chosen: Span?) -> Text? {
    (some(household), some(nights)) = (plan.households.find_where(it => it.color == @color), chosen)
      else return "Choose a household, and its first and last night."
    stay = Stay { household, from: nights.from, to: nights.to }
    attempt = agreeing.agree(stay, made) catch objection { return reason(plan, stay, objection) }
    if attempt != :dropped { on.agree() }
    none
  }

  <NightsDialog
    title="Agree a stay"
    button="Agree"
    year={plan.year}
    use_nights={chosen => agree(chosen)}
    on.close={on.close()}
  >
    <p class="muted">"Its nights needn't be painted. Stays that aren't agreed will make way."</p>
    <label>
      "Household"
      <select autofocus value={edit @color}>
        for household in plan.households {
          <option value={household.color.name}>{household.name}</option>
        }
      </select>
    </label>
  </NightsDialog>
}

fn reason(plan: Plan, stay: Stay, objection: Objection) -> Text {
  name = plan.households[stay.household].name
  length = "That's {stay.nights().with_noun("night", "nights")}"
  match objection {
    :bad_dates(bad_dates) => reason_for(bad_dates, plan.year, "a stay's nights")
    :too_short => "{length}, and the shortest stay is {plan.lengths.shortest}."
    :too_long => "{length}, and the longest stay is {plan.lengths.longest}."
    :closed_night(night) => "The cabin is closed on {written(plan.year, night, "%-d %B")}."
    :impossible_night(night) => "{name} marked {written(plan.year, night, "%-d %B")} impossible."
    :already_agreed => "That stay is already agreed."
    :shares_a_night(other) => {
      holder = plan.households[other.household].name
      nights = first_to_last_night(plan.year, other.span())
      "That shares a night with {nights}, which is agreed for {holder}."
    }
    :back_to_back(other) => {
      nights = first_to_last_night(plan.year, other.span())
      "That's back to back with {nights}, which is also agreed for {name}."
    }
  }
}
