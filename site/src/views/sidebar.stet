// The households with how each is doing, and the rules that they've agreed.
import icons { Icon }
import ../rules/division { Lengths }
import ../rules/plans { Plan }
import ../rules/wishes { full_points }
import ../state/changing
import ../state/outcome
import ../state/painting
import ../state/renaming
import ./household_dialog { HouseholdDialog, Subject }
import ./length_field { LengthField }
import ./wording { names_of }

pub view Sidebar(plan: Plan, on.choose: Int) {
  var editing: Subject? = none
  var is_unfolded = false

  <aside class="no-print">
    <h2>"Households"</h2>
    <ul class="households">
      for at, household in plan.households {
        <li class="color-{household.color.name}">
          <button
            class="plain household"
            aria-label="Paint for {household.name}"
            aria-describedby="standing-{at}"
            aria-pressed={at == painting.painter}
            on.click={on.choose(at)}
          >
            <b><span class="dot"></span>{household.name}</b>
            <span id="standing-{at}" class="standing"><Standing plan={plan} household={at}/></span>
          </button>
          <button
            class="ghost icon small rename"
            aria-label="Edit {household.name}"
            data-tip="Rename or remove"
            on.click={@editing = :existing(household.name)}
          >
            <Icon name={icons.pencil}/>
          </button>
        </li>
      }
    </ul>
    if plan.spare_color() is none {
      <p class="muted">"Eight households is the most that there's room for."</p>
    } else {
      <button class="ghost add" on.click={@editing = :newcomer}>
        <Icon name={icons.plus}/>"Add a household"
      </button>
    }
    // On a phone the rules are folded away, so that the year begins on the first screen.
    <button
      class="ghost unfold"
      aria-expanded={@is_unfolded}
      aria-controls="rules"
      on.click={@is_unfolded = not @is_unfolded}
    >
      "House rules"<Icon name={if @is_unfolded { icons.chevron_up } else { icons.chevron_down }}/>
    </button>
    <div id="rules" class="rules" class.folded={not @is_unfolded}>
      <h2>"House rules"</h2>
      <HouseRules lengths={plan.lengths}/>
      <label>
        "The cabin's name"
        <input
          value={renaming.as_typed}
          on.input={renaming.type_name(value)}
          on.change={renaming.finish()}
          on.blur={renaming.finish()}
        />
      </label>
    </div>
  </aside>
  if @editing is some(subject) {
    <HouseholdDialog subject={subject} on.add={on.choose(value)} on.close={@editing = none}/>
  }
}

view Standing(plan: Plan, household: Int) {
  wisher = plan.households.get(household) else return
  seen = outcome.current?.seen.get(household)

  <span class="gauge"><span style.width="{100 * (seen?.own else 0) / full_points}%"></span></span>
  if not wisher.wants_anything() {
    <small>"Hasn't wished for a night yet"</small>
  } else if not plan.wants_an_open_night(wisher) {
    <small>"The nights it wants are closed"</small>
  } else if seen is some(valued) {
    <small>"Gets {valued.own.with_commas()} of its 1,000 points"</small>
    <small class.envious={not valued.envied.is_empty()}>
      <span class.several={valued.envied.size > 1}>"Envies {names_of(plan, valued.envied)}"</span>
      if valued.envied.size > 1 {
        <span class="how-many">"Envies {valued.envied.size} households"</span>
      }
    </small>
  } else {
    <small>"Dividing…"</small>
  }
}

view HouseRules(lengths: Lengths) {
  <div class="house-rules">
    <LengthField
      label="Shortest stay"
      nights={lengths.shortest}
      on.change={changing.change(plan => plan.set_shortest(value))}
    />
    <LengthField
      label="Longest stay"
      nights={lengths.longest}
      on.change={changing.change(plan => plan.set_longest(value))}
    />
  </div>
}
