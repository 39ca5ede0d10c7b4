// The two drawings in the replay: who has each night, and how everyone's points have moved.
import icons { Icon }
import ../rules/dates { months, written }
import ../rules/division { Stay }
import ../rules/plans { Plan }
import ../rules/trading { Step }
import ../rules/wishes { full_points }

const left_margin = 38
const night_width = 14
const month_height = 25

// A row for each month. The stays that have just been taken are outlined, and those in `agreed`
// have a padlock.
pub view YearMap(plan: Plan, step: Step, agreed: List<Stay>) {
  <svg viewBox="0 0 480 300" role="img" aria-label="Who has each night after this step">
    for row, month in months(plan.year) key row {
      <g transform="translate({left_margin} {row * month_height + 2})">
        <text x="-8" y="15" text-anchor="end">{written(plan.year, month.from, "%b")}</text>
        <rect class="ground" width={(month.to - month.from) * night_width} height="20" rx="4"/>
        for stay in step.stays key stay.from {
          (from, to) = (max(stay.from, month.from), min(stay.to, month.to))
          if from >= to { continue }
          household = plan.households.get(stay.household) else continue
          <rect
            class="stay color-{household.color.name}"
            class.taken={step.moves.any(move => move.taken == stay)}
            x={(from - month.from) * night_width}
            width={(to - from) * night_width - 1}
            height="20"
            rx="4"
          />
          if agreed.has(stay) {
            <g class="padlock" transform="translate({(from - month.from) * night_width + 1} 4)">
              // Chromium ignores the size that a style gives an svg inside another.
              <Icon name={icons.lock} width="11" height="11"/>
            </g>
          }
        }
      </g>
    }
  </svg>
}

const chart_width = 430
const chart_height = 270

// The chart begins before the first step, when nobody has anything.
fn x_after(step: Int, steps: Int) -> Int { (step + 1) * chart_width / max(steps, 1) }

fn y_of(points: Int) -> Int { chart_height - points * chart_height / full_points }

fn line_of(steps: [Step], household: Int) -> Text {
  var corners = "0,{y_of(0)}"
  for at, step in steps {
    corners.add(" {x_after(at, steps.size)},{y_of(step.points[household])}")
  }

  corners
}

pub view PointsChart(plan: Plan, steps: List<Step>, at: Int) {
  step = steps.get(at) else return
  now = x_after(at, steps.size)

  <svg viewBox="0 0 480 300" role="img" aria-label="Each household's points, step by step">
    <g transform="translate({left_margin + 4} 8)">
      <text y={chart_height + 18}>"Points, step by step"</text>
      if steps.find_where(it => it.is_trade()) is some(first) {
        start = x_after(first - 1, steps.size)
        <rect class="ground" x={start} width={chart_width - start} height={chart_height}/>
        <text x={chart_width} y={chart_height + 18} text-anchor="end">"Trading"</text>
      }
      for points in 0..=full_points by 250 {
        <line class="rule" x2={chart_width} y1={y_of(points)} y2={y_of(points)}/>
        <text x="-6" y={y_of(points) + 4} text-anchor="end">{points.with_commas()}</text>
      }
      <line class="now" x1={now} x2={now} y2={chart_height}/>
      for index, household in plan.households {
        points = step.points.get(index) else continue
        <g class="color-{household.color.name}">
          <polyline points={line_of(steps, index)}/>
          <circle cx={now} cy={y_of(points)} r="5"/>
        </g>
      }
    </g>
  </svg>
}
