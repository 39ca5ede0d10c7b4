// The households in a circle, with an arrow from each to those that it envies.
import math
import ../rules/envy { Valuation }
import ../rules/plans { Plan }
import ../rules/wishes { full_points }

const circle_radius = 112.0
const badge_radius = 27.0
const half_width = 255.0
const name_offset = badge_radius + 8.0

// There's room for three lines of a name above or below a ring, and for seven beside it.
const name_height = 52.0
const name_height_beside = 116.0

// A word of ten letters fits beside any ring. Where the page has room, the names get this much more
// for each further letter of the family's longest word.
const letter_width = 10

fn extra_width(plan: Plan) -> Int {
  var longest = 10
  for household in plan.households {
    for word in household.name.words() { longest = max(longest, word.char_count()) }
  }

  (longest - 10) * letter_width
}

data Point { x: F64, y: F64 }

type Side = left | right | above | below

// A large family's circle is stretched upward, since the room at its sides is for the names.
fn half_height(households: Int) -> F64 { max(circle_radius, 21.0 * F64(households)) }

// The first seat is at the top, and they go on clockwise.
fn seat(household: Int, households: Int) -> Point {
  angle = math.tau * F64(household) / F64(households)
  Point { x: circle_radius * angle.sin(), y: -half_height(households) * angle.cos() }
}

// An arrow keeps to one side, so that two households that envy each other have one each.
fn arrow(from: Point, to: Point) -> (Point, Point) {
  length = (to.x - from.x).hypot(to.y - from.y)
  (dx, dy) = ((to.x - from.x) / length, (to.y - from.y) / length)
  (clear, aside) = (badge_radius + 11.0, 6.0)
  (
    Point { x: from.x + dx * clear - dy * aside, y: from.y + dy * clear + dx * aside },
    Point { x: to.x - dx * clear - dy * aside, y: to.y - dy * clear + dx * aside },
  )
}

pub view EnvyCircle(plan: Plan, seen: List<Valuation>) {
  top = half_height(seen.size) + name_offset + name_height

  <svg
    viewBox="{-half_width} {-top} {2.0 * half_width} {2.0 * top}"
    style.--width={2.0 * half_width}
    style.--height={2.0 * top}
    style.--wanted={extra_width(plan)}
    role="img"
    aria-label="Each household's points, with an arrow to any that it envies"
  >
    <defs>
      <marker
        id="arrowhead"
        viewBox="0 0 6 6"
        refX="4"
        refY="3"
        markerWidth="4.5"
        markerHeight="4.5"
        orient="auto"
      >
        <path d="M0 0 6 3 0 6Z"/>
      </marker>
    </defs>
    for viewer, valued in seen key viewer {
      household = plan.households.get(viewer) else continue
      at = seat(viewer, seen.size)
      <g class="color-{household.color.name}">
        for holder in valued.envied {
          (tail, head) = arrow(at, seat(holder, seen.size))
          <line
            class="arrow"
            x1={tail.x}
            y1={tail.y}
            x2={head.x}
            y2={head.y}
            marker-end="url(#arrowhead)"
          />
        }
        <g transform="translate({at.x} {at.y})">
          <circle class="track" r={badge_radius}/>
          <circle
            class="ring"
            r={badge_radius}
            pathLength={full_points}
            stroke-dasharray="{valued.own} {full_points}"
            transform="rotate(-90)"
          />
          <text class="points" y="5">{valued.own.with_commas()}</text>
          <Label name={household.name} at={at}/>
        </g>
      </g>
    }
  </svg>
}

fn side_of(at: Point) -> Side {
  if at.x < -1.0 { return :left }
  if at.x > 1.0 { return :right }
  if at.y < 0.0 { :above } else { :below }
}

// A name goes on the outside of its ring, where there are no other rings or arrows. It's HTML, so
// that the browser wraps it, and its box has room for the widest name that's allowed.
view Label(name: Str, at: Point) {
  side = side_of(at)
  (width, height) = match side {
    :left | :right => (half_width - at.x.abs() - name_offset, name_height_beside)
    :above | :below => (half_width, name_height)
  }

  corner = match side {
    :left => Point { x: -name_offset - width, y: -height / 2.0 }
    :right => Point { x: name_offset, y: -height / 2.0 }
    :above => Point { x: -width / 2.0, y: -name_offset - height }
    :below => Point { x: -width / 2.0, y: name_offset }
  }

  <foreignObject x={corner.x} y={corner.y} width={width} height={height}>
    <div class="label {side.name}"><span class="name">{name}</span></div>
  </foreignObject>
}
