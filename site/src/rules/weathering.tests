const cafes: List<Text> = ["BLUE STAR", "LONE STAR", "BLUE MOON", "MESA"]

expect spell(fresh_paint("MESA")) == "MESA"

test "exposed letters go, and the others stay where they were" {
  expect spell(weather("BLUE STAR", [1, 6, 7], cafes)) == "B_UE S__R"
}

test "the last letter that tells two names apart is spared" {
  // U is all that's left against LONE STAR, and R against BLUE MOON.
  expect spell(weather("BLUE STAR", [0, 1, 2, 3, 4, 5, 6, 7, 8], cafes)) == "__U_ ___R"
  expect spell(weather("BLUE STAR", [8, 7, 6, 5, 4, 3, 2, 1, 0], cafes)) == "B___ S___"
}

test "a name with no rival of its length can lose every letter" {
  expect spell(weather("MESA", [0, 1, 2, 3], cafes)) == "____"
}

test "repeated places, and places off the sign, change nothing" {
  expect spell(weather("MESA", [-1, 2, 2, 4], cafes)) == "ME_A"
  expect weather("", [0], []).is_empty()
}

test "a name has to be the right length, with each letter in its place" {
  remains = weather("MESA", [0, 2], [])
  expect fits(remains, "VEGA")
  expect not fits(remains, "EAST") and not fits(remains, "MESAS") and not fits(remains, "")
  expect first_clash(remains, "MELT") == 3
}
