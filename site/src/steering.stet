// Starting a drive. Each one aims the picture as well as moving the car.
import ./journal
import ./lens
import ./night
import ./rules/simulation { Place }
import ./scene/layout
import ./trip

// How long the picture has to be still before she counts as looking at what's in the middle of it.
const eye_rest = 300ms

pub fn drive_to(lot: Int) {
  lens.pull_back()
  trip.drive_to(lot)
}

pub fn look_at(lot: Int) {
  trip.drive_to(lot)
  lens.zoom_to_sign()
}

pub fn look_at_coat(place: Place) {
  night.end()
  look_at(place.lot)
  trip.peel_to(place.depth)
}

// A wide picture shows the neighbors too. If her eye comes to rest on one, she pulls up there.
task follow_her_eye {
  run while lens.is_reading and not lens.is_gliding
  restart on lens.zoom

  await sleep(eye_rest)
  offset = lens.eye_offset() else return
  lots_along = (offset / layout.lot_width).round()
  lot = (F64(trip.stop) + lots_along).to_int_clamped(0, journal.road.buildings.size - 1)
  if lot != trip.stop { look_at(lot) }
}
