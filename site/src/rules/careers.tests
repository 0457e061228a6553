import ./records
import ./sample_notes { having_read }

// A career in brief, when she has read every wall but those at the `unread` miles.
fn told(number: Int, name: Str, unread: [Int] = []) -> Text {
  road = Highway(number)
  signs = road.places().filter(place => not unread.has(place.lot + 1))
  bars = bars_of(road, having_read(road, signs))
  business = road.directory.first_where(it => it.name == name) else panic("{name} isn't listed")
  career = career_of(bars, business) else return "no career"
  places = career.bars.map(bar => "{bar.place.lot + 1}: {records.years(bar.stay)}")
  moves = career.moves.map(move => "{move.from.place.lot + 1} to {move.to.place.lot + 1}")
  (places + ["{career.years} years"] + moves).join(", ")
}

test "a career has a business's places, oldest first, their years in all, and its moves" {
  expect told(54, "MIRAGE GARAGE")
    == "5: 1933–1939, 4: 1940–1944, 8: 1945–1967, 35 years, 5 to 4, 4 to 8"
  expect told(54, "RAINBOW PIES") == "6: 1937–1945, 9: 1946–1951, 15 years, 6 to 9"
  expect told(54, "SUNRISE GROCERY") == "5: 1947–1951, 9: 1952–1975, 29 years, 5 to 9"
  expect told(7, "CACTUS LOUNGE") == "8: 1985–1988, 3: 1989, 5 years, 8 to 3"
}

test "a business that never moved has no career, though its owner or family had one that did" {
  expect told(54, "YUCCA TIRES") == "no career"
  expect told(54, "MIRAGE LODGE") == "no career"
}

test "an unread place isn't listed, counted, joined or skipped over" {
  expect told(54, "MIRAGE GARAGE", unread: [4]) == "5: 1933–1939, 8: 1945–1967, 30 years"
  expect told(54, "MIRAGE GARAGE", unread: [5]) == "4: 1940–1944, 8: 1945–1967, 28 years, 4 to 8"
  expect told(54, "MIRAGE GARAGE", unread: [4, 8]) == "5: 1933–1939, 7 years"
  expect told(54, "MIRAGE GARAGE", unread: [4, 5]) == "no career"
}

// The model follows the county's records from wall to wall, and never looks at a name.
fn next_place(road: Highway, place: Place) -> Place? {
  stay = road.layer(place).stay
  :moved(lot) = stay.ending else return none
  Place { lot, depth: road.buildings[lot].layer_in(stay.last + 1) else panic("it never reopened") }
}

fn trails(road: Highway) -> List<List<Place>> {
  moved_into = road.places().filter_map(place => next_place(road, place))
  road.places().filter(place => not moved_into.has(place)).map(start => {
    var trail: List<Place> = [start]
    while next_place(road, trail[trail.size - 1]) is some(next) { trail.push(next) }

    trail
  })
}

fn check_career(road: Highway, trail: [Place], unread: [Place]) {
  known = trail.filter(place => not unread.has(place))
  signs = road.places().filter(place => not unread.has(place))
  bars = bars_of(road, having_read(road, signs))
  found = career_of(bars, road.layer(trail[0]).stay.business)
  expect (found is not none) == known.any(place => place != trail.last())
  career = found else return

  expect career.bars.map(bar => bar.place) == known
  expect career.years == List
    .filled_by(60, i => 1930 + i)
    .count(year => known.any(place => road.layer(place).stay.covers(year)))
  expect career.moves.map(move => (move.from.place, move.to.place))
    == List
      .filled_by(trail.size - 1, i => (trail[i], trail[i + 1]))
      .filter(((from, to)) => known.has(from) and known.has(to))
}

test "every career on every highway follows the records, whichever of its signs she has read" {
  set_time_limit(120s)
  batch = each(0..9)
  for number in batch * 111 + 1..=batch * 111 + 111 {
    road = Highway(number)
    for trail in trails(road) {
      expect trail.size <= 6
      var subsets: List<List<Place>> = [[]]
      for place in trail { subsets += subsets.map(subset => subset + [place]) }
      for unread in subsets { check_career(road, trail, unread) }
    }
  }
}
