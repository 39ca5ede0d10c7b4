// The households in a circle, with an arrow from each to those that it envies.
import math
import ../rules/envy { Valuation }
import ../rules/plans { Plan }
import ../rules/wishes { full_points }

const circle_radius = 112.0
const badge_radius = 27.0

data Point { x: F64, y: F64 }

// The first seat is at the top, and they go on clockwise.
fn seat(household: Int, households: Int) -> Point {
  angle = math.tau * F64(household) / F64(households)
  Point { x: 1.35 * circle_radius * angle.sin(), y: -circle_radius * angle.cos() }
}

// An arrow keeps to one side, so that two households that envy each other have one each.
fn arrow(from: Point, to: Point) -> (Point, Point) {
  length = (to.x - from.x).hypot(to.y - from.y)
  (dx, dy) = ((to.x - from.x) / length, (to.y - from.y) / length)
  (clear, aside) = (badge_radius + 11.0, 6.0)
  (
    Point { x: from.x + dx * clear - dy * aside, y: from.y + dy * clear + dx * aside },
    Point { x: to.x - dx * clear - dy * aside, y: to.y - dy * clear + dx * aside },
  )
}

pub view EnvyCircle(plan: Plan, seen: List<Valuation>) {
  <svg
    viewBox="-240 -170 480 340"
    role="img"
    aria-label="Each household's points, with an arrow to any that it envies"
  >
    <defs>
      <marker
        id="arrowhead"
        viewBox="0 0 6 6"
        refX="4"
        refY="3"
        markerWidth="4.5"
        markerHeight="4.5"
        orient="auto"
      >
        <path d="M0 0 6 3 0 6Z"/>
      </marker>
    </defs>
    for viewer, valued in seen key viewer {
      household = plan.households.get(viewer) else continue
      at = seat(viewer, seen.size)
      <g class="color-{household.color.name}">
        for holder in valued.envied {
          (tail, head) = arrow(at, seat(holder, seen.size))
          <line
            class="arrow"
            x1={tail.x}
            y1={tail.y}
            x2={head.x}
            y2={head.y}
            marker-end="url(#arrowhead)"
          />
        }
        <g transform="translate({at.x} {at.y})">
          <circle class="track" r={badge_radius}/>
          <circle
            class="ring"
            r={badge_radius}
            pathLength={full_points}
            stroke-dasharray="{valued.own} {full_points}"
            transform="rotate(-90)"
          />
          <text class="points" y="5">{valued.own.with_commas()}</text>
          <text class="name" y={if at.y < -1.0 { -39 } else { 48 }}>
            {household.name}
          </text>
        </g>
      </g>
    }
  </svg>
}
