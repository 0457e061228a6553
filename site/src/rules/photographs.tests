import codec
import sha256 { Sha256 }
import ./highway { Highway }

// What each of three buildings looks like. This is written apart from `front_in`.
fn scene(road: Highway, west: Int, year: Int) -> List<Text> {
  road.buildings[west..west + 3].map(building => {
    tenant = building.layers.first_where(layer => layer.stay.first <= year <= layer.stay.last)
    if tenant is some(layer) { return Text(layer.stay.business.trade.noun) }
    if building.layers.any(layer => layer.stay.last < year) { "empty" } else { "sagebrush" }
  })
}

fn by_year(road: Highway) -> List<Photograph> { road.shoebox.sorted_by(it => it.year) }

test "Highway 54 has its ten photographs" {
  road = Highway(54)
  expect by_year(road)
      .map(it => "{it.year}, {it.lot + 1}: {scene(road, it.lot, it.year).join(", ")}")
    == [
      "1939, 5: garage, bakery, cafe",
      "1945, 4: dance hall, bakery, bakery",
      "1946, 4: dance hall, bakery, garage",
      "1951, 4: curio shop, grocery, garage",
      "1967, 1: secondhand shop, empty, motel",
      "1968, 1: secondhand shop, dance hall, motel",
      "1972, 6: bakery, empty, filling station",
      "1976, 8: empty, empty, garage",
      "1980, 1: motel, curio shop, empty",
      "1985, 1: empty, curio shop, curio shop",
    ]
}

expect by_year(Highway(43)).map(it => it.year) == [1939, 1968, 1971]
expect Highway(637).shoebox.size == 19

fn plain_box(road: Highway) -> List<Photograph> {
  var views = List<(Year, Int, Size)>()
  for lot in 0..8 {
    scenes = List.filled_by(60, offset => scene(road, lot, 1930 + offset))
    for offset, seen in scenes {
      empty = seen.count(front => front == "empty")
      if not seen.has("sagebrush") and empty < 3 and scenes.count(other => other == seen) == 1 {
        views.push((1930 + offset, empty, lot))
      }
    }
  }

  var box = List<Photograph>()
  for (year, _, lot) in views.sorted() {
    if box.last()?.year != year { box.push(Photograph { lot, year }) }
  }

  box
}

test "every box has the best view of each year that has one, and is out of order" {
  set_time_limit(120s)
  var sizes = List<Int>()
  for number in 1..=999 {
    road = Highway(number)
    expect by_year(road) == plain_box(road)
    expect road.shoebox != by_year(road) and road.shoebox != by_year(road).reversed()
    sizes.push(road.shoebox.size)
  }

  expect sizes.sum() == 9530 and sizes.min() == 3 and sizes.max() == 19
}

// People's saved dates are about these boxes, so if this fails, mend the code.
test "every box is in the order in which it was first released" {
  set_time_limit(120s)
  var hash = Sha256()
  for number in 1..=999 {
    for it in Highway(number).shoebox { hash.add("{number}|{it.lot}|{it.year}\n") }
  }

  expect codec.hex(hash.digest()[..8]) == "7bbf7593c4bebba7"
}
