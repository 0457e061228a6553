// How closely she's looking. Zooming in by any means is what stops her to read a wall.
import page
import extra/zoomable { Zoom, Zoomable }
import ./scene/layout
import ./journal
import ./night
import ./trip

const closest = 6.0
const glide_ms = 450.0

var zoom = Zoom()
var aim = Zoom()

// During a glide this goes by where it will end, so the dashboard answers a press at once.
live scale = if glide.running { @aim.scale } else { @zoom.scale }
pub live is_reading = @scale > 1.02 and not night.is_on

// The picture always shows its full height, so the frame's shape says how much width shows.
fn visible_width() -> F64? {
  frame = try page.rect(".windshield")
  layout.height * frame.width / max(frame.height, 1.0)
}

pub fn zoom_to_sign() {
  width = visible_width() else return
  filling = (width / (layout.sign_width + 56.0)).clamp(1.1, 3.6)
  glide(Zoom(scale: filling, y: (layout.building_line - layout.sign_middle) / layout.height))
}

pub fn pull_back() { glide(Zoom()) }

action glide(to: Zoom) {
  restart if running

  @aim = to
  from = copy @zoom
  start = await Window.next_frame()
  var progress = if trip.prefers_stillness() { 1.0 } else { 0.0 }
  while progress < 1.0 {
    left = (1.0 - progress) * (1.0 - progress)
    @zoom = Zoom(
      scale: to.scale + (from.scale - to.scale) * left,
      x: to.x + (from.x - to.x) * left,
      y: to.y + (from.y - to.y) * left,
    )
    progress = (await Window.next_frame() - start) / glide_ms
  }

  @zoom = to
}

// A wide picture shows the neighbors too. If her eye comes to rest on one, she pulls up there.
task follow_her_eye {
  run while @is_reading and not glide.running
  restart on @zoom

  await sleep(300ms)
  width = visible_width() else return
  lots_along = ((@zoom.x - 0.5) * width / layout.lot_width).round()
  lot = (F64(trip.stop) + lots_along).to_int_clamped(0, journal.road.buildings.size - 1)
  if lot == trip.stop { return }
  trip.drive_to(lot)
  zoom_to_sign()
}

pub view Lens(children: view()) {
  <Zoomable
    label="The roadside"
    fills
    zoom={edit @zoom}
    most={closest}
    index={trip.stop}
    count={journal.road.buildings.size}
    on.swipe={trip.drive_to(value)}
  >
    children()
  </Zoomable>
}
