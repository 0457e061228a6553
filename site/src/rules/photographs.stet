// Which views of the strip are in her shoebox.
import random { Rng }
import ./building { Building, Front, Year, first_year, last_year }
import ./trades { Trade }

pub const buildings_shown = 3

// Neighboring buildings in one year. `lot` is the westernmost, which is on the left.
pub data Photograph { lot: Size, year: Year }

pub fn Photograph.middle(self) -> Size { @lot + 1 }

// Such as "1939, miles 5–7".
pub fn Photograph.dateline(self) -> Text { "{@year}, miles {@lot + 1}–{@lot + buildings_shown}" }

// All that a photograph shows of one building.
pub data Subject { built_as: Trade, front: Front }

pub fn Photograph.subjects(self, buildings: [Building]) -> List<Subject> {
  buildings[@lot..@lot + buildings_shown].map(building => Subject {
    built_as: building.built_as,
    front: building.front_in(@year),
  })
}

pub fn Subject.use(self) -> Str {
  if @front is :emblem(trade) { trade.noun } else { "boarded up" }
}

pub fn describe(subjects: [Subject]) -> Text {
  var words = "An old snapshot of three buildings."
  for i, subject in subjects {
    words += " {subject.built_as.roof} roof {position(i)}: {subject.use()}."
  }

  words
}

pub table position(from_left: Int) -> Str {
  0    => "on the left"
  1    => "in the middle"
  else => "on the right"
}

// All three buildings are standing, at least one is open, and no other year looks the same there.
pub spec fn qualifies(buildings: [Building], photograph: Photograph) -> Bool {
  (west, year) = (photograph.lot, photograph.year)
  west + 3 <= buildings.size
    and (every lot in west..west + 3 { buildings[lot].front_in(year) != :unbuilt })
    and (any lot in west..west + 3 { buildings[lot].front_in(year) != :empty })
    and every other in first_year..=last_year {
      other == year or any lot in west..west + 3 {
        buildings[lot].front_in(other) != buildings[lot].front_in(year)
      }
    }
}

// Saved dates name a photograph by its place in the box, so this order has to stay as it is.
pub fn fill_box(buildings: [Building], edit rng: Rng) -> List<Photograph> {
  claim every photograph: Photograph {
    result.has(photograph) == (best_view(buildings, photograph.year) == photograph)
  }

  var box = List<Photograph>()
  for year in first_year..=last_year {
    invariant every it: Photograph {
      box.has(it) == (it.year < year and best_view(buildings, it.year) == it)
    }

    if best_view(buildings, year) is some(photograph) { box.push(photograph) }
  }

  // A shuffle can leave a small box in order, from either end. Two photographs always are.
  while box.size > 2 and (is_in_order(box) or is_in_order(box.reversed())) { rng.shuffle(edit box) }

  box
}

fn is_in_order(box: [Photograph]) -> Bool { box == box.sorted_by(photograph => photograph.year) }

// Of the views that qualify in this year, the one with fewest empty buildings, then the
// westernmost.
fn best_view(buildings: [Building], year: Year) -> Photograph? {
  claim if result is some(best) { best.year == year and qualifies(buildings, best) }
  claim every lot in 0..buildings.size {
    if qualifies(buildings, Photograph { lot, year }) {
      result is some(best)
        and (count_empty(buildings, best), best.lot)
          <= (count_empty(buildings, Photograph { lot, year }), lot)
    }
  }

  var best: Photograph? = none
  for lot in 0..buildings.size {
    photograph = Photograph { lot, year }
    if not can_be_dated(buildings, photograph) { continue }
    if best is some(rival) and count_empty(buildings, rival) <= count_empty(buildings, photograph) {
      continue
    }

    best = photograph
  }

  best
}

fn count_empty(buildings: [Building], photograph: Photograph) -> Int {
  require photograph.lot <= buildings.size - buildings_shown
  claim never panics

  shown = buildings[photograph.lot..photograph.lot + buildings_shown]
  shown.count(building => building.front_in(photograph.year) == :empty)
}

fn can_be_dated(buildings: [Building], photograph: Photograph) -> Bool {
  claim result == qualifies(buildings, photograph)

  if photograph.lot > buildings.size - buildings_shown { return false }
  (shown, year) = (buildings[photograph.lot..photograph.lot + buildings_shown], photograph.year)
  if shown.any(building => building.front_in(year) == :unbuilt) { return false }
  if shown.all(building => building.front_in(year) == :empty) { return false }
  for other in first_year..=last_year {
    if other != year
        and shown.all(building => building.front_in(other) == building.front_in(year)) {
      return false
    }
  }

  true
}
