// How each household values everyone's share, and the envy that follows from that.
import fields
import extra/data_table { Column }
import ../rules/envy { Valuation }
import ../rules/plans { Plan }
import ./envy_circle { EnvyCircle }

pub view Envy(plan: Plan, seen: List<Valuation>) {
  <header class="sheet-header">
    <hgroup>
      <h2>"Who envies whom"</h2>
      <p>
        "Read along a row to see what each share would be worth to that household, out of its own "
        "1,000 points. It envies any share that's worth more to it than its own."
      </p>
    </hgroup>
  </header>
  <EnvyTable plan={plan} seen={seen}/>
  <div class="findings">
    <EnvyCircle plan={plan} seen={seen}/>
    <div class="stack">
      <h3>{verdict(seen)}</h3>
      for viewer, valued in seen key viewer {
        for holder in valued.envied {
          <p class="grudge">{grudge(plan, valued, viewer, holder)}</p>
        }
      }
      <p class="muted">
        if seen.all(valued => valued.envied.is_empty()) {
          "No household would swap its share for another's."
        } else {
          "Some envy may be left when households want the same few nights. It can help to allow "
          "shorter stays, or to paint more nights that would do instead."
        }
      </p>
    </div>
  </div>
}

fn verdict(seen: [Valuation]) -> Text {
  match seen.count(valued => not valued.envied.is_empty()) {
    0 => "Nobody envies anybody"
    1 => "One household would swap"
    several => "{several} households would swap"
  }
}

fn grudge(plan: Plan, valued: Valuation, viewer: Int, holder: Int) -> Text {
  gap = valued.shares[holder] - valued.own
  amount = if gap == 0 { "less than a point" } else { gap.with_noun("point", "points") }
  "{plan.households[viewer].name} would rather have the share of {plan.households[holder].name}, by {amount}."
}

pub data Viewer { at: Int, name: Text }
pub Viewer is fields.Fields

// The field of a share's column is the number of the household that has it.
fn columns_for(plan: Plan) -> List<Column> {
  var columns: List<Column> = [data_table.column("name", "In the eyes of", sortable: false)]
  for holder, household in plan.households {
    columns.push(data_table.column("{holder}", household.name, has_data: false))
  }

  columns + [data_table.column("free", "Left free", has_data: false)]
}

view EnvyTable(plan: Plan, seen: List<Valuation>) {
  live viewers =
    List.filled_by(plan.households.size, at => Viewer { at, name: plan.households[at].name })
  live table = data_table.table(@viewers, viewer => "{viewer.at}", columns_for(plan))

  <data_table.Table
    table={@table}
    label="What each share is worth to each household"
    cards={false}
    class="envy pin-first"
    style.--households={plan.households.size}
  >
    view cell(viewer, field) {
      household = plan.households.get(viewer.at) else return
      valued = seen.get(viewer.at) else return
      <div class="color-{household.color.name}">
        if field.to_int() is some(holder) {
          <Worth valued={valued} holder={holder} is_own={holder == viewer.at}/>
        } else if field == "free" {
          <span class="worth free"><b>{valued.free.with_commas()}</b></span>
        } else {
          <b class="viewer"><span class="dot"></span><span>{household.name}</span></b>
        }
      </div>
    }
  </data_table.Table>
}

view Worth(valued: Valuation, holder: Int, is_own: Bool) {
  worth = valued.shares.get(holder) else return
  is_envied = valued.envied.has(holder)

  <span class="worth" class.own={is_own} class.envied={is_envied}>
    <b>{worth.with_commas()}</b>
    if is_own { <small>" its own"</small> }
    if is_envied { <small>" envied"</small> }
  </span>
}
