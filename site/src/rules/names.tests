import ./weathering { spell }

test "a wrong name is told why it's wrong" {
  road = Highway(54)
  motel = Place { lot: 2, depth: 0 }
  expect spell(road.layer(motel).remains) == "M__AG_ L__G_"
  expect judge_name(road, motel, "MIRAGE LODGE") == :right
  expect judge_name(road, motel, "SUNSET LODGE") == :clash(0)
  expect judge_name(road, motel, "VEGA CURIOS") == :wrong_length

  // This fits the paint, but no such business was ever licensed.
  expect judge_name(road, motel, "MANAGE LEDGE") == :unlisted
  expect judge_name(road, motel, "") == :unlisted
}
