// The top of the page, with what can be done to the plan as a whole.
import icons { Icon }
import ../state/family
import ../state/first_visit
import ../state/history
import ../state/steps
import ./new_plan_dialog { NewPlanDialog }
import ./sharing { ShareDialog }

pub view Masthead(on.new_plan) {
  var is_starting = false
  var is_sharing = false

  <header class="masthead no-print">
    <hgroup>
      <p>"Sharing the family cabin"</p>
      <h1>"{family.plan.cabin} " <span>"{family.plan.year}"</span></h1>
    </hgroup>
    <div class="row">
      <button
        class="ghost icon"
        aria-label="Undo"
        data-tip="Undo"
        disabled={not history.can_undo}
        on.click={steps.undo()}
      >
        <Icon name={icons.undo_2}/>
      </button>
      <button
        class="ghost icon"
        aria-label="Redo"
        data-tip="Redo"
        disabled={not history.can_redo}
        on.click={steps.redo()}
      >
        <Icon name={icons.redo_2}/>
      </button>
      <button class="ghost" on.click={@is_starting = true}>"New plan"</button>
      <button class="share" on.click={@is_sharing = true}><Icon name={icons.link}/>"Share"</button>
    </div>
  </header>
  <Banner on.start={@is_starting = true}/>
  if @is_sharing { <ShareDialog on.close={@is_sharing = false}/> }
  if @is_starting {
    <NewPlanDialog on.start={on.new_plan()} on.close={@is_starting = false}/>
  }
}

type Notice = unreadable | example

// A press that takes the focus from a field can change the plan, and so the banner. If the page
// moved then, the click would land on something else. So the banner waits for the press to end, and
// if it then goes, it leaves its room behind, in case of a second click.
view Banner(on.start) {
  live wanted: Notice? = if family.is_unreadable {
    :unreadable
  } else if first_visit.is_example {
    :example
  } else {
    none
  }

  var placed = @wanted
  var is_gone = false
  var is_pressed = false

  // A tap sends these too. An open list or menu may keep the mouseup to itself.
  task watch_presses {
    loop {
      await Window.wait_for(["mousedown"])
      @is_pressed = true
      await Window.wait_for(["mouseup", "keydown"])
      @is_pressed = false
    }
  }

  task place {
    restart on @wanted

    leaves_room = @is_pressed and @wanted is none
    await until not @is_pressed
    @is_gone = leaves_room
    if not leaves_room { @placed = @wanted }
  }

  match @placed {
    none => {}
    some(:unreadable) => <p class="welcome no-print" class.gone={@is_gone} role="alert">
      "The plan that was saved in this browser can't be read. If you have a link to it, open that. "
      "Any change here will take its place."
    </p>
    some(:example) => <p class="welcome no-print" class.gone={@is_gone}>
      <span>
        "These cousins are an example, and all of them want Easter. Paint over their wishes, and watch the year be divided again."
      </span>
      <button class="primary small" on.click={on.start()}>"Start your own"</button>
    </p>
  }
}
