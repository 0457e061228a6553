import ./weathering { spell }

fn recycled() -> Building {
  var building = Building(:fuel)
  building.open(Business { name: "MESA GAS", trade: :fuel }, "Ida Roy", 1932)
  building.close(1940, :sold)
  building.open(Business { name: "VEGA CAFE", trade: :cafe }, "Al Dunn", 1941)
  building.close(1941, :failed)
  building.open(Business { name: "LUNA PIES", trade: :bakery }, "Jo Webb", 1950)
  building
}

test "each year has its one business, or none" {
  years = [1931, 1932, 1940, 1941, 1942, 1949, 1950, 1989, 1990]
  expect years.map(year => recycled().layer_in(year)) == [none, 0, 0, 1, none, none, 2, 2, none]
}

test "a building stands from its first tenant on, even while it's empty" {
  expect not Building(:fuel).is_standing(1989)
  expect not recycled().is_standing(1931)
  expect recycled().is_standing(1932) and recycled().is_standing(1945)
}

test "a building isn't free until the year after its tenant's last" {
  var building = recycled()
  building.close(1960, :failed)
  expect not building.is_free_from(1945) and not building.is_free_from(1960)
  expect building.is_free_from(1961)
}

test "closing a business that isn't open changes nothing" {
  var building = recycled()
  building.close(1949, :failed)
  expect building == recycled()
  building.close(1960, :failed)
  building.close(1970, :sold)
  expect building.layers[2].stay.last == 1960 and building.layers[2].stay.ending == :failed
}

test "each layer weathers by itself" {
  var building = recycled()
  building.weather([[0, 2, 5], [], [8]], ["VEGA GAS"])
  expect building.layers.map(layer => spell(layer.remains))
    == ["_ESA _AS", "VEGA CAFE", "LUNA PIE_"]
}
