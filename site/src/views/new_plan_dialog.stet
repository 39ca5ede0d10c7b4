// Starting afresh, for a family's first year or its next one.
import widgets/dialog
import ../rules/dates { Year }
import ../rules/plans { Plan, Refusal }
import ../state/changing
import ../state/family
import ../state/first_visit

pub view NewPlanDialog(on.start, on.close) {
  var cabin = if first_visit.is_example { "Our cabin" } else { "{family.plan.cabin}" }
  var year: Year? = if first_visit.is_example {
    family.plan.year
  } else {
    Year.of(family.plan.year + 1)
  }

  var names = if first_visit.is_example {
    ""
  } else {
    family.plan.households.map(it => "{it.name}").join("\n")
  }

  var refusal: Refusal? = none

  fn start() {
    chosen_year = @year else return
    var fresh = Plan(@cabin, chosen_year, @names.lines().filter(line => not line.is_blank()))
    if not first_visit.is_example { fresh.lengths = family.plan.lengths }
    if changing.save_unasked(fresh) == :dropped { return }
    on.start()
    on.close()
  }

  <dialog.AlertDialog aria-label="Start a new plan" on.close={on.close()}>
    <form on.submit={start() catch e { @refusal = e }}>
      <h2>"Start a new plan"</h2>
      <label>"Cabin" <input autofocus value={edit @cabin}/></label>
      <label>"Year" <input required inputmode="numeric" value={edit @year}/></label>
      <label>
        "Households, one on each line" <textarea rows="4" value={edit @names}></textarea>
      </label>
      <p class="muted">
        "The order of the names settles ties, so you may want to change it from year to year."
      </p>
      if not first_visit.is_untouched {
        <p class="muted">
          "This takes the place of your plan for {family.plan.year}. To keep that one too, first "
          "copy its link from Share."
        </p>
      }
      if @refusal is some(why) { <p class="danger" role="alert">{why.message}</p> }
      <footer>
        <button type="button" on.click={on.close()}>"Cancel"</button>
        <button class="primary">"Start painting"</button>
      </footer>
    </form>
  </dialog.AlertDialog>
}
