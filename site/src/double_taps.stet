// Recognizing a double click or tap. gestures.Taps gives up sooner than a slow double click does.
import extra/gestures

// The second press has to come this soon after the first is lifted, and this near it.
const most_ms = 500.0
const most_pixels = 40.0

// `wall` is the lot whose wall was under the press, if any.
data Press { x: F64, y: F64, time: F64, wall: Size? }

fn Press.repeats(self, first: Press) -> Bool {
  @time - first.time <= most_ms and (@x - first.x).hypot(@y - first.y) <= most_pixels
}

// `held` is the press that's down now, and `tapped` is the one that it may repeat.
pub type DoubleTaps { pointers: gestures.Pointers, held: Press? = none, tapped: Press? = none }

pub fn DoubleTaps.new() -> DoubleTaps { DoubleTaps { pointers: gestures.Pointers.new() } }

pub fn DoubleTaps.press(edit self, event: PointerEvent, wall: Size?) {
  @pointers.press(in_window(event))
  @held = Press { x: event.client_x, y: event.client_y, time: event.time_stamp, wall }
}

pub fn DoubleTaps.move(edit self, event: PointerEvent) { _ = @pointers.move(in_window(event)) }

pub fn DoubleTaps.cancel(edit self, event: PointerEvent) { @pointers.cancel(event) }

// If this ends a double tap on a wall, it returns that wall.
pub fn DoubleTaps.lift(edit self, event: PointerEvent) -> Size? {
  if not @pointers.lift(in_window(event)) { return none }
  latest = try @held.take()
  if @tapped.take() is some(first) and latest.repeats(first) {
    // While the car is moving, the wall that she aimed at may have slid away by now.
    return first.wall else latest.wall
  }

  @tapped = Press { ..latest, time: event.time_stamp }
  none
}

// A gesture begins on the picture and ends on its frame, so both are measured from the window.
fn in_window(event: PointerEvent) -> PointerEvent {
  PointerEvent { ..event, x: event.client_x, y: event.client_y }
}
