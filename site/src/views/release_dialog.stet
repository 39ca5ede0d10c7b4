// Asking before a change releases agreed stays.
import widgets/dialog
import ../rules/agreed { released_by }
import ../state/asking { Proposal }
import ./wording { stay_name }

pub view ReleaseDialog(proposal: Proposal) {
  live stays = released_by(proposal.before, proposal.after)
  live title = "Release {@stays.size.with_noun("agreed stay", "agreed stays")}?"

  <dialog.AlertDialog aria-label={@title} on.close={asking.cancel()}>
    <form on.submit={asking.cancel()}>
      <h2>{@title}</h2>
      <p>
        if @stays.size == 1 {
          "This stay doesn't fit your change. Once it's released, it may move or go to someone else."
        } else {
          "These stays don't fit your change. Once they're released, they may move or go to others."
        }
      </p>
      <ul class="misfits" tabindex="0" aria-label="Stays that don't fit">
        for stay in @stays key stay.from { <li>{stay_name(proposal.before, stay)}</li> }
      </ul>
      <footer>
        <button autofocus>"Cancel"</button>
        <button type="button" class="danger" on.click={asking.accept()}>"Release and go on"</button>
      </footer>
    </form>
  </dialog.AlertDialog>
}
