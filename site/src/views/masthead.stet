// The top of the page, with what can be done to the plan as a whole.
import icons { Icon }
import ../state/family

pub view Masthead() {
  <header class="masthead no-print">
    <hgroup>
      <p>"Sharing the family cabin"</p>
      <h1>"{family.plan.cabin} " <span>"{family.plan.year}"</span></h1>
    </hgroup>
    <div class="row">
      <button
        class="ghost icon"
        aria-label="Undo"
        data-tip="Undo"
        disabled={not family.can_undo}
        on.click={family.step_back()}
      >
        <Icon name={icons.undo_2}/>
      </button>
      <button
        class="ghost icon"
        aria-label="Redo"
        data-tip="Redo"
        disabled={not family.can_redo}
        on.click={family.step_forward()}
      >
        <Icon name={icons.redo_2}/>
      </button>
    </div>
  </header>
}
