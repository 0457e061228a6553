// Where she is along the highway.
import ./journal
import ./rules/motion { Motion }
import ./rules/simulation { Place }
import ./scene/layout { lot_x }

// The lot that she's at, or is driving to.
pub var stop: Size = 0
pub var car = Motion {}
pub var is_heading_west = false

var coats_peeled: Size = 0

pub live building = journal.road.buildings[@stop]

// The sign that she's reading, or will be when she looks closer.
pub live place = Place { lot: @stop, depth: max(0, @building.layers.size - 1 - @coats_peeled) }
pub live layer = journal.road.layer(@place)

pub live is_at_west_end = @stop == 0
pub live is_at_east_end = @stop == journal.road.buildings.size - 1
pub live is_moving = @car != Motion { position: lot_x(@stop) }

pub fn drive_to(lot: Int) {
  if lot == @stop or not 0 <= lot < journal.road.buildings.size { return }
  @is_heading_west = lot_x(lot) < @car.position
  @stop = lot
  @coats_peeled = 0
  if prefers_stillness() { @car = Motion { position: lot_x(lot) } }
}

pub fn start_over() {
  @stop = 0
  @car = Motion {}
  @is_heading_west = false
  @coats_peeled = 0
}

pub fn peel_to(depth: Int) {
  if 0 <= depth < @building.layers.size { @coats_peeled = @building.layers.size - 1 - depth }
}

pub fn prefers_stillness() -> Bool { Window.matches_media("(prefers-reduced-motion: reduce)") }

task roll {
  run while @is_moving

  var last_frame = await Window.next_frame()
  loop {
    now = await Window.next_frame()
    @car = @car.toward(lot_x(@stop), (now - last_frame) / 1000.0)
    last_frame = now
  }
}
