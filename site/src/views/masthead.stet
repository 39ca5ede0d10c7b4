// The top of the page, with what can be done to the plan as a whole.
import icons { Icon }
import ../state/family
import ./new_plan_dialog { NewPlanDialog }
import ./sharing { ShareDialog }

pub view Masthead(on.new_plan) {
  var is_starting = false
  var is_sharing = false

  <header class="masthead no-print">
    <hgroup>
      <p>"Sharing the family cabin"</p>
      <h1>"{family.plan.cabin} " <span>"{family.plan.year}"</span></h1>
    </hgroup>
    <div class="row">
      <button
        class="ghost icon"
        aria-label="Undo"
        data-tip="Undo"
        disabled={not family.can_undo}
        on.click={family.step_back()}
      >
        <Icon name={icons.undo_2}/>
      </button>
      <button
        class="ghost icon"
        aria-label="Redo"
        data-tip="Redo"
        disabled={not family.can_redo}
        on.click={family.step_forward()}
      >
        <Icon name={icons.redo_2}/>
      </button>
      <button class="ghost" on.click={@is_starting = true}>"New plan"</button>
      <button class="share" on.click={@is_sharing = true}><Icon name={icons.link}/>"Share"</button>
    </div>
  </header>
  if family.is_unreadable {
    <p class="welcome no-print" role="alert">
      "The plan that was saved in this browser can't be read. If you have a link to it, open that. "
      "Any change here will take its place."
    </p>
  } else if family.is_example {
    <p class="welcome no-print">
      <span>
        "These cousins are an example, and all of them want Easter. Paint over their wishes, and watch the year be divided again."
      </span>
      <button class="primary small" on.click={@is_starting = true}>"Start your own"</button>
    </p>
  }
  if @is_sharing { <ShareDialog on.close={@is_sharing = false}/> }
  if @is_starting {
    <NewPlanDialog on.start={on.new_plan()} on.close={@is_starting = false}/>
  }
}
