// Sending the plan to the cousins, and opening a link that one of them has sent.
import browser
import router
import widgets/dialog
import widgets/toasts
import ../rules/division { Lengths }
import ../rules/links {
  agreed_only_in, have_same_closed_nights, news_in, read_link, take_wishes, write_link,
}
import ../rules/plans { Household, Plan }
import ../state/changing
import ../state/family
import ../state/first_visit
import ./wording { first_to_last_night, stay_name }

// The plan goes after the "#", which a browser never sends to the site.
const link_prefix = "plan="

pub view ShareDialog(on.close) {
  var address = "{window.origin}{router.url.cut('#').0}"
  live link = "{@address}#{link_prefix}{write_link(family.plan)}"

  action copy_link() {
    skip if running

    if await Clipboard.write(@link) {
      toasts.show("The link is copied.", kind: :success)
    } else {
      toasts.show("This browser wouldn't copy the link. Copy it from the field.", kind: :error)
    }
  }

  <dialog.Dialog aria-label="Share the plan" on.close={on.close()}>
    <form on.submit={copy_link()}>
      <h2>"Share the plan"</h2>
      <ol>
        <li>
          "Send this link to the cousins. It holds everyone's wishes, the agreed stays and the closed nights, as they are now."
        </li>
        <li>"Each paints their own nights, and shares a new link back."</li>
        <li>"Open those here, and take their wishes."</li>
        <li>"Share once more. Everyone who uses that whole plan sees the same calendar."</li>
      </ol>
      <label>"Link" <input readonly value={@link}/></label>
      <footer>
        <button type="button" on.click={on.close()}>"Close"</button>
        <button class="primary" autofocus>"Copy the link"</button>
      </footer>
    </form>
  </dialog.Dialog>
}

pub view LinkOpener() {
  var sent: Plan? = none

  task open_link {
    restart on router.fragment()

    fragment = router.fragment()
    plan = read_link(fragment.strip_prefix(link_prefix) else return)

    // Otherwise a reload would offer the same wishes again, after they'd been painted over.
    router.replace("#")
    family.read_again()
    match plan {
      none => toasts.show(
        "That link is damaged or cut short. Ask for it again.",
        kind: :error,
        duration: 0s,
      )
      some(whole) if first_visit.is_untouched => changing.save_unasked(whole)
      some(whole) if whole == family.plan =>
        toasts.show("That link has the plan that's already here.")
      some(whole) => @sent = whole
    }
  }

  if @sent is some(sent) { <ArrivalDialog sent={sent} on.close={@sent = none}/> }
}

view ArrivalDialog(sent: Plan, on.close) {
  live news = news_in(sent, family.plan)
  live has_newcomer = @news.any(it => family.plan.find(it.name) is none)
  live absent = family.plan.households.filter(it => sent.find(it.name) is none)

  <dialog.AlertDialog aria-label="A cousin's link" on.close={on.close()}>
    <form on.submit={on.close()}>
      <h2>"A link to {sent.cabin}, {sent.year}"</h2>
      if sent.year != family.plan.year {
        <p>"Your plan is for {family.plan.year}, so the two can't be mixed."</p>
      } else if @news.is_empty() {
        <p>"You have all the wishes that are in this link."</p>
        if sent != family.plan {
          <p>
            "The two plans still differ, so your calendar may not be the sender's. If this is the "
            "family's final plan, replace yours with it."
          </p>
        }
      } else {
        <p>
          "These wishes differ from the ones that you have. Take the sender's, since the others may be out of date."
        </p>
        <ul class="list">
          for household in @news { <NewWishes household={household}/> }
        </ul>
        if @has_newcomer and not @absent.is_empty() {
          <p>
            "The link doesn't have {@absent.map(it => "{it.name}").join(" or ")}. If a household has "
            "changed its name, rename it here and open the link again, or it will count twice."
          </p>
        }
      }
      if sent.lengths != family.plan.lengths {
        <p>
          "Its stays last {range(sent.lengths)} nights, and yours {range(family.plan.lengths)}."
        </p>
      }
      <ClosedApart sent={sent} here={family.plan}/>
      <AgreedApart sent={sent} here={family.plan}/>
      <footer>
        <button type="button" on.click={if changing.save_unasked(sent) == :made { on.close() }}>
          "Replace my whole plan"
        </button>
        <button class="primary" autofocus>"Done"</button>
      </footer>
    </form>
  </dialog.AlertDialog>
}

fn range(lengths: Lengths) -> Text { "from {lengths.shortest} to {lengths.longest}" }

view ClosedApart(sent: Plan, here: Plan) {
  if have_same_closed_nights(sent, here) { return }

  <p>
    "The closed nights differ. Taking wishes leaves yours as they are. Replacing your whole plan "
    "takes the link's."
  </p>
  <ul class="apart" tabindex="0" aria-label="Closed nights that differ">
    <li>"Closed in your plan: {closed_dates(here)}"</li>
    <li>"Closed in the link: {closed_dates(sent)}"</li>
  </ul>
}

fn closed_dates(plan: Plan) -> Text {
  if plan.closed.is_empty() { return "none" }
  plan.closed.map(run => first_to_last_night(plan.year, run)).join(", ")
}

view AgreedApart(sent: Plan, here: Plan) {
  (yours, theirs) = (agreed_only_in(here, sent), agreed_only_in(sent, here))

  if yours.is_empty() and theirs.is_empty() { return }

  <p>
    "The agreed stays differ. Taking wishes takes none of the link's. Replacing your whole plan "
    "takes them all, in place of yours."
  </p>
  <ul class="apart" tabindex="0" aria-label="Agreed stays that differ">
    for stay in yours key stay.from { <li>"{stay_name(here, stay)}: only in your plan"</li> }
    for stay in theirs key stay.from { <li>"{stay_name(sent, stay)}: only in the link"</li> }
  </ul>
}

view NewWishes(household: Household) {
  fn accept() {
    changing.change(plan => take_wishes(edit plan, household)) catch e {
      toasts.show(e.message, kind: :error)
    }
  }

  painted = household.nights_painted().with_noun("night", "nights")

  <li>
    if family.plan.named(household.name)?.nights_painted() is some(here) {
      <div>"{household.name} " <small>"{painted} painted in the link, and {here} here"</small></div>
      <button type="button" aria-label="Take the wishes of {household.name}" on.click={accept()}>
        "Take"
      </button>
    } else {
      <div>"{household.name} " <small>"{painted} painted, and not in your plan"</small></div>
      <button type="button" aria-label="Add {household.name}" on.click={accept()}>"Add"</button>
    }
  </li>
}
