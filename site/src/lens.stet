// How closely she's looking. Zooming in by any means is what stops her to read a wall.
import page
import extra/zoomable { Zoom, Zoomable }
import ./scene/layout
import ./journal
import ./night
import ./trip

const closest = 6.0
const glide_ms = 450.0

pub var zoom = Zoom()
var aim = Zoom()

pub live is_gliding = glide.running

// During a glide this goes by where it will end, so the dashboard answers a press at once.
live scale = if glide.running { @aim.scale } else { @zoom.scale }
pub live is_reading = @scale > 1.02 and not night.is_on

// The picture always shows its full height, so the frame's shape says how much width shows.
fn visible_width() -> F64? {
  frame = try page.rect(".windshield")
  layout.height * frame.width / max(frame.height, 1.0)
}

// How far east of the car she's looking, in the scene's units.
pub fn eye_offset() -> F64? { (@zoom.x - 0.5) * try visible_width() }

fn framing_the_sign() -> Zoom? {
  width = try visible_width()
  filling = (width / (layout.sign_width + 56.0)).clamp(1.1, 3.6)
  Zoom(scale: filling, y: (layout.building_line - layout.sign_middle) / layout.height)
}

pub fn zoom_to_sign() { glide(framing_the_sign() else return) }

// A glide to nowhere would still hold the picture against her hand until it ended.
pub fn pull_back() {
  if glide.running or @zoom != Zoom() { glide(Zoom()) }
}

action glide(to: Zoom) {
  restart if running

  @aim = to
  from = copy @zoom
  start = await Window.next_frame()
  var progress = if trip.prefers_stillness() { 1.0 } else { 0.0 }
  while progress < 1.0 {
    left = (1.0 - progress) * (1.0 - progress)
    @zoom = Zoom(
      scale: @aim.scale + (from.scale - @aim.scale) * left,
      x: @aim.x + (from.x - @aim.x) * left,
      y: @aim.y + (from.y - @aim.y) * left,
    )
    progress = (await Window.next_frame() - start) / glide_ms
  }

  @zoom = @aim
}

// A sign that was framed for her stays framed, until she moves the picture by hand.
task follow_the_window {
  run while @is_reading and (glide.running or @zoom == @aim)

  loop {
    old_width = Window.size().0
    await Window.wait_for(["resize"])
    @aim = framing_the_sign() else return
    if not glide.running { @zoom = @aim }

    // A phone on its side has to scroll to reach the dashboard, and is still scrolled once it's
    // turned.
    dashboard = page.rect(".dashboard") else return
    if Window.size().0 != old_width and dashboard.y + dashboard.height > 0.0 {
      Window.scroll_into_view("windshield")
    }
  }
}

// The picture, for her to zoom and drag by hand. A swipe asks for the next stop.
pub view Lens(children: view(), on.swipe: Size, ...div) {
  <Zoomable
    label="The roadside"
    fills
    zoom={edit @zoom}
    most={closest}
    index={trip.stop}
    count={journal.road.buildings.size}
    on.swipe={on.swipe(value)}
    ...
  >
    children()
  </Zoomable>
}
