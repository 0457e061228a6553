import ./sample_notes { family_signs, having_read }

// The year and the mile that she's given on Highway 54.
fn chosen_at(mile: Int, found: [Chapter], dated: [Int]) -> (Int, Int)? {
  road = Highway(54)
  night = try choose(road, having_read(road, family_signs(road, found), dated), mile - 1)
  (night.year, night.lot + 1)
}

// The family's kitchen was at mile 6, which is also the middle of the 1939 photograph.
test "each of the four choices is taken only when she lacks those before it" {
  dated = [1985, 1939, 1972]
  expect chosen_at(6, [:kitchen, :motel, :aftermath], dated) == (1941, 6)
  expect chosen_at(6, [:motel, :aftermath], dated) == (1939, 6)
  expect chosen_at(6, [:motel, :aftermath], [1985, 1972]) == (1974, 10)
  expect chosen_at(6, [], [1985, 1972]) == (1985, 2)
  expect chosen_at(6, [], []) is none
}
