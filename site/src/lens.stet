// How closely she's looking. Zooming in by any means is what stops her to read a wall.
import page
import extra/zoomable { Zoom, Zoomable }
import ./scene/layout
import ./journal
import ./night
import ./trip

const closest = 6.0
const glide_ms = 450.0

// She's reading at any scale above this. It's just over 1, so the slightest pinch doesn't stop her.
const reading_scale = 1.02

// A framed sign fills the picture's width, but for this much on each side, in the scene's units.
const sign_margin = 28.0

// In a narrow picture, framing still has to pass `reading_scale`. In a wide one, it has to stop
// before the sign is too tall to fit.
const least_framing_scale = 1.1
const most_framing_scale = 3.6

pub var zoom = Zoom()

// Where the last glide ended, or will end. Her own hand moves `zoom`, and never this.
var aim = Zoom()

pub live is_gliding = glide.running
live has_moved_by_hand = not @is_gliding and @zoom != @aim

// During a glide this goes by where it will end, so the dashboard answers a press at once.
live scale = if @is_gliding { @aim.scale } else { @zoom.scale }
pub live is_reading = @scale > reading_scale and not night.is_on

// A sign that was framed for her stays framed, until she moves the picture by hand.
pub live keeps_sign_framed = @is_reading and not @has_moved_by_hand

// The picture always shows its full height, so the frame's shape says how much width shows.
fn visible_width() -> F64? {
  frame = try page.rect(".windshield")
  layout.height * frame.width / max(frame.height, 1.0)
}

// How far east of the car she's looking, in the scene's units.
pub fn eye_offset() -> F64? { (@zoom.x - 0.5) * try visible_width() }

fn framing_the_sign() -> Zoom? {
  width = try visible_width()
  filling = width / (layout.sign_width + 2.0 * sign_margin)
  Zoom(
    scale: filling.clamp(least_framing_scale, most_framing_scale),
    y: (layout.building_line - layout.sign_middle) / layout.height,
  )
}

pub fn zoom_to_sign() { glide(framing_the_sign() else return) }

// A glide to nowhere would still hold the picture against her hand until it ended.
pub fn pull_back() {
  if @is_gliding or @zoom != Zoom() { glide(Zoom()) }
}

action glide(to: Zoom) {
  restart if running

  @aim = to
  from = copy @zoom
  start = await Window.next_frame()
  var progress = if trip.prefers_stillness() { 1.0 } else { 0.0 }
  while progress < 1.0 {
    left = (1.0 - progress) * (1.0 - progress)
    @zoom = Zoom(
      scale: @aim.scale + (from.scale - @aim.scale) * left,
      x: @aim.x + (from.x - @aim.x) * left,
      y: @aim.y + (from.y - @aim.y) * left,
    )
    progress = (await Window.next_frame() - start) / glide_ms
  }

  @zoom = @aim
}

task follow_the_window {
  run while @keeps_sign_framed

  loop {
    await Window.wait_for(["resize"])
    @aim = framing_the_sign() else return
    if not @is_gliding { @zoom = @aim }
  }
}

// The picture, for her to zoom and drag by hand. A swipe asks for the next stop.
pub view Lens(children: view(), on.swipe: Size, ...div) {
  <Zoomable
    label="The roadside"
    fills
    zoom={edit @zoom}
    most={closest}
    index={trip.stop}
    count={journal.road.buildings.size}
    on.swipe={on.swipe(value)}
    ...
  >
    children()
  </Zoomable>
}
