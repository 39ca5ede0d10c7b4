// What a mouse, a pen or a finger is doing on the year, from its press until it paints.
import ../rules/dates { Span }

// A pointer that moves less than `slip` pixels hasn't been dragged. Chromium lets a tap slip by 15.
//
// A finger or a pen can scroll the page, so one that isn't dragged may only be stopping a scroll.
// The browser knows, and sends a click if it was a tap.
//
// A finger that sets off up or down is about to scroll. A pen does that only on some devices, so it
// may drag in any direction, and the browser cancels its stroke if it does scroll.
table Device | slip: F64 | needs_a_click: Bool | drags_only_sideways: Bool {
  mouse      | 4.0       | false               | false
  pen        | 16.0      | true                | false
  finger     | 16.0      | true                | true
}

// A stroke covers every night between its ends, as a selection of text does. The pointer came down
// at `x` and `y`.
pub type Stroke {
  pointer: Int,
  device: Device,
  x: F64,
  y: F64,
  pub readonly anchor: Int,
  pub readonly tip: Int,
}

fn Stroke.sets_off(self, event: PointerEvent) -> Bool {
  (across, down) = ((event.client_x - @x).abs(), (event.client_y - @y).abs())
  if @device.drags_only_sideways and down > across { return false }
  across.hypot(down) >= @device.slip
}

pub type Gesture =
  | idle
  | pressed(Stroke)  // The pointer is down, and has at most slipped.
  | dragged(Stroke)  // The pointer is down, and the stroke's tip follows it.
  | lifted(Stroke)   // The pointer is up, and its night is painted if a click comes.

// A press takes the place of whatever went before it.
pub fn Gesture.press(edit self, event: PointerEvent, anchor: Int, tip: Int) {
  self = :pressed(Stroke {
    pointer: event.id,
    device: if event.touch { :finger } else if event.pen { :pen } else { :mouse },
    x: event.client_x,
    y: event.client_y,
    anchor,
    tip,
  })
}

// Whether this move of a pointer begins a drag, or goes on with one.
pub fn Gesture.is_dragged_by(self, event: PointerEvent) -> Bool {
  match self {
    :pressed(stroke) => stroke.pointer == event.id and stroke.sets_off(event)
    :dragged(stroke) => stroke.pointer == event.id
    :idle | :lifted(_) => false
  }
}

// The tip stays where it was if there's no night under the pointer.
pub fn Gesture.drag_to(edit self, night: Int?) {
  stroke = @while_down() else return
  self = :dragged(Stroke { ..stroke, tip: night else stroke.tip })
}

// Returns the stroke if it's to be painted now.
pub fn Gesture.lift(edit self, event: PointerEvent) -> Stroke? {
  stroke = try @while_down()
  if stroke.pointer != event.id { return none }
  if @may_be_a_tap() {
    self = :lifted(stroke)
    return none
  }

  self = :idle
  stroke
}

// Returns the stroke if this is the click that it was waiting for.
pub fn Gesture.click(edit self, night: Int) -> Stroke? {
  :lifted(tap) = self else return none
  self = :idle
  if tap.tip == night { tap } else { none }
}

// Gives up a stroke whose pointer is still down. One that's lifted is left for its click to decide.
pub fn Gesture.give_up(edit self) {
  if self is :pressed(_) | :dragged(_) { self = :idle }
}

// The nights to show as if they were painted, since they will be when the pointer is lifted.
pub fn Gesture.preview(self) -> Span? {
  stroke = try @while_down()
  if @may_be_a_tap() { none } else { Span.between(stroke.anchor, stroke.tip) }
}

fn Gesture.while_down(self) -> Stroke? {
  match self {
    :pressed(stroke) | :dragged(stroke) => stroke
    :idle | :lifted(_) => none
  }
}

fn Gesture.may_be_a_tap(self) -> Bool { self is :pressed(stroke) and stroke.device.needs_a_click }
