// Taking her to a night that she has recovered. rules/nights.stet says which.
import ./journal
import ./night
import ./rules/nights { Night }
import ./steering
import ./trip

pub fn go_to(chosen: Night) {
  steering.drive_to(chosen.lot)
  night.begin(chosen.year)
}

pub fn the_strip() {
  go_to(nights.choose(journal.road, journal.notebook, trip.stop) else return)
}
