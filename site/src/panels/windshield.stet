// The picture, in a frame that can be swiped and zoomed.
import page
import ../double_taps { DoubleTaps }
import ../journal
import ../keys
import ../lens { Lens }
import ../night
import ../scene/strip { Strip }
import ../steering
import ../trip

const windshield_id = "windshield"

// Where the notebook is below the road, the page may be scrolled past the picture.
pub fn bring_into_sight() { Window.scroll_into_view(windshield_id) }

// A phone on its side has to scroll to reach the dashboard, and is still scrolled once it's turned.
// If even the dashboard is out of sight, she's down in the notebook, and is left there.
task scroll_back_when_turned {
  run while lens.keeps_sign_framed

  loop {
    old_width = Window.size().0
    await Window.wait_for(["resize"])
    dashboard = page.rect(".dashboard") else return
    if Window.size().0 != old_width and dashboard.y + dashboard.height > 0.0 { bring_into_sight() }
  }
}

pub view Windshield() {
  <section
    id={windshield_id}
    class="windshield"
    on.keydown={if page.exists(".zoomable-frame:focus") { keys.keep_arrows(event) }}
  >
    <Picture/>
    <header class.faded={lens.is_reading}>
      <p class="shield" aria-label="Highway {journal.road.number}">
        <small>"Old"</small>"{journal.road.number}"
      </p>
      <h1>"Signs on the Old Highway"</h1>
    </header>
  </section>
}

// A double click or tap on a wall stops her there. Anywhere else, the lens just zooms in.
view Picture() {
  var taps = DoubleTaps()

  <Lens
    on.swipe={steering.drive_to(value)}
    on.pointermove={@taps.move(event)}
    on.pointerup={if @taps.lift(event) is some(lot) { steering.look_at(lot) }}
    on.pointercancel={@taps.cancel(event)}
  >
    // This leaves out presses on the frame's own buttons.
    <div on.pointerdown={if event.button == 0 { @taps.press(event, wall_to_choose(event)) }}>
      <Strip
        road={journal.road}
        notes={journal.notebook}
        camera={trip.car.position}
        is_heading_west={trip.is_heading_west}
        studied={if lens.is_reading { trip.place } else { none }}
        night_of={night.year}
      />
    </div>
  </Lens>
}

// The wall that's drawn under the pointer by day, unless she's reading it already.
fn wall_to_choose(event: PointerEvent) -> Size? {
  if night.is_on { return none }
  pointer = page.Rect { x: event.client_x, y: event.client_y, width: 1.0, height: 1.0 }
  for lot in 0..journal.road.buildings.size {
    if lens.is_reading and lot == trip.stop { continue }
    if page.rect(".lot[data-lot='{lot}'] .facade")?.overlaps(pointer) == true { return lot }
  }

  none
}
