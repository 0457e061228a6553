// What a verdict on a year has to be. None of this runs, and it's kept apart from the code that it
// checks, so that one slip can't change both.
part of dates

// The three rules, for one wall. Of a sign that she hasn't read, they use only the emblem, which
// she can see on the wall.
spec fn rules_out(road: Highway, notes: Notes, lot: Size, shown: Front, year: Int) -> Bool {
  layers = road.buildings[lot].layers
  (any depth, layer in layers {
    notes.has_read(road, Place { lot, depth })
      and ((shown != :emblem(layer.stay.business.trade)
          and layer.stay.first <= year <= layer.stay.last)
        or (depth == 0 and year < layer.stay.first))
  })
    or (shown is :emblem(trade) and every depth, layer in layers {
      if layer.stay.business.trade == trade {
        notes.has_read(road, Place { lot, depth })
          and not layer.stay.first <= year <= layer.stay.last
      }
    })
}

// None of the photograph's three walls rules the year out.
spec fn allows(road: Highway, notes: Notes, photograph: Photograph, year: Int) -> Bool {
  every lot, building in road.buildings {
    if photograph.lot <= lot < photograph.lot + 3 {
      not rules_out(road, notes, lot, building.front_in(photograph.year), year)
    }
  }
}

spec fn has_read_walls(road: Highway, notes: Notes, photograph: Photograph) -> Bool {
  every lot in photograph.lot..photograph.lot + 3 {
    every depth in 0..road.buildings[lot].layers.size { notes.has_read(road, Place { lot, depth }) }
  }
}

// The objection names at least one sign and only those that she has read, and what it says is so.
spec fn is_fair(
  road: Highway,
  notes: Notes,
  objection: Objection,
  shown: Front,
  year: Int,
) -> Bool {
  (lot, depths) = (objection.lot, objection.depths)
  layers = road.buildings[lot].layers
  not depths.is_empty()
    and (every depth in depths {
      depth < layers.size and notes.has_read(road, Place { lot, depth })
    })
    and match objection.reason {
      :was_open => every depth in depths {
        stay = layers[depth].stay
        stay.first <= year <= stay.last and shown != :emblem(stay.business.trade)
      }
      :not_built_yet => every depth in depths { depth == 0 and year < layers[depth].stay.first }
      :was_not_open => every depth, layer in layers {
        depths.has(depth) == (shown == :emblem(layer.stay.business.trade))
          and not (depths.has(depth) and layer.stay.first <= year <= layer.stay.last)
      }
    }
}
