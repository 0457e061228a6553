// Why the three rules are enough to date a photograph, and never date it wrongly.
part of dates

// A wall never rules out the year that it was photographed in. Once it's all read, it rules out
// each year in which it looked different.
proof fn a_wall_goes_by_its_looks(road: Highway, notes: Notes, lot: Size, taken: Int) {
  require lot < road.buildings.size and road.buildings[lot].front_in(taken) != :unbuilt

  spec shown = road.buildings[lot].front_in(taken)
  claim not rules_out(road, notes, lot, shown, taken)
  claim every year: Int {
    if road.buildings[lot].front_in(year) != shown
        and every depth in 0..road.buildings[lot].layers.size {
          notes.has_read(road, Place { lot, depth })
        } {
      rules_out(road, notes, lot, shown, year)
    }
  }
}

// Any other year looks different on one of the three walls, and that wall rules it out.
proof fn three_walls_leave_the_true_year(road: Highway, notes: Notes, photograph: Photograph) {
  require photographs.qualifies(road.buildings, photograph)
  claim allows(road, notes, photograph, photograph.year)
  claim every year in first_year..=last_year {
    if has_read_walls(road, notes, photograph) and year != photograph.year {
      not allows(road, notes, photograph, year)
    }
  }

  proof a_wall_goes_by_its_looks(road, notes, photograph.lot, photograph.year)
  proof a_wall_goes_by_its_looks(road, notes, photograph.lot + 1, photograph.year)
  proof a_wall_goes_by_its_looks(road, notes, photograph.lot + 2, photograph.year)
}
