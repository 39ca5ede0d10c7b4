// A page test has no pen, so these give a gesture its events directly.

fn event_of(device: Device, x: F64 = 0.0, y: F64 = 0.0) -> PointerEvent {
  PointerEvent { touch: device == :finger, pen: device == :pen, client_x: x, client_y: y }
}

const night = 11

fn pressed_by(device: Device) -> Gesture {
  var gesture = Gesture.idle
  gesture.press(event_of(device), night, night)
  gesture
}

test "a mouse drags after 4 pixels, a pen after 16, and a finger after 16 unless it goes up or down" {
  (device, slip, may_go_down) =
    each((Device.mouse, 4.0, true), (Device.pen, 16.0, true), (Device.finger, 16.0, false))
  gesture = pressed_by(device)
  expect not gesture.is_dragged_by(event_of(device, x: slip - 0.5))
  expect gesture.is_dragged_by(event_of(device, x: slip))
  expect gesture.is_dragged_by(event_of(device, y: slip)) == may_go_down
}

test "a pen or a finger that isn't dragged paints only at a click on its own night, and only once" {
  (device, clicked) = (each(Device.pen, Device.finger), each(night, night + 1))
  var gesture = pressed_by(device)
  expect gesture.preview() is none and gesture.lift(event_of(device)) is none
  gesture.give_up()
  expect (gesture.click(clicked)?.tip == night) == (clicked == night)
  expect gesture.click(night) is none
}

test "a drag paints when its own pointer is lifted, and not again at a click" {
  device = each(Device.all)
  var gesture = pressed_by(device)
  gesture.drag_to(night + 2)
  gesture.drag_to(none)
  expect gesture.preview() == Span.between(night, night + 2)
  expect gesture.lift(PointerEvent { ..event_of(device), id: 2 }) is none
  expect gesture.lift(event_of(device)).map(it => (it.anchor, it.tip)) == (night, night + 2)
  expect gesture.preview() is none and gesture.click(night + 2) is none
}
