// Adding, renaming and removing a household.
import widgets/dialog
import ../rules/plans { Name, Refusal }
import ../state/changing
import ../state/family

// A household is known here by its name, since another tab may move it while the dialog is open.
pub type Subject = newcomer | existing(Name)

pub view HouseholdDialog(subject: Subject, on.add: Int, on.close) {
  var typed = if subject is :existing(name) { "{name}" } else { "" }
  var refusal: Refusal? = none
  live household = if subject is :existing(name) { family.plan.find(name) } else { none }
  live title = if @household is none { "New household" } else { "Edit household" }

  fn save() {
    name = @typed
    if @household is some(at) {
      if changing.change(plan => plan.rename_household(at, name)) == :dropped { return }
    } else {
      if changing.change(plan => plan.add_household(name)) == :dropped { return }
      on.add(family.plan.households.size - 1)
    }

    on.close()
  }

  fn remove(at: Int) {
    notice = "Removed {family.plan.households[at].name}. Undo brings them back."
    attempt = changing.change(plan => plan.remove_household(at), notice: notice)
    if attempt != :dropped { on.close() }
  }

  <dialog.Dialog aria-label={@title} on.close={on.close()}>
    <form on.submit={save() catch e { @refusal = e }}>
      <h2>{@title}</h2>
      <label>"Name" <input autofocus autocomplete="off" value={edit @typed}/></label>
      if @refusal is some(why) { <p class="danger" role="alert">{why.message}</p> }
      <footer>
        if @household is some(at) {
          <button type="button" class="ghost danger" on.click={remove(at) catch e { @refusal = e }}>
            "Remove"
          </button>
        }
        <button type="button" on.click={on.close()}>"Cancel"</button>
        <button class="primary">"Save"</button>
      </footer>
    </form>
  </dialog.Dialog>
}
