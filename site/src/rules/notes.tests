import ./weathering { spell }

// On Highway 54, the motel is the oldest sign on the third lot. It was open from 1952 to 1968.
const motel = Place { lot: 2, depth: 0 }

test "finding the motel recovers just its years" {
  road = Highway(54)
  var notes = Notes {}
  expect not notes.has_recovered(road, 1960)
  notes.write(motel, "MIRAGE LODGE")
  expect notes.found_chapters(road) == [:motel]
  expect [1951, 1952, 1968, 1969].map(year => notes.has_recovered(road, year))
    == [false, true, true, false]
}

test "the recovered years skip a chapter that she hasn't found, in whatever order she read" {
  road = Highway(54)
  var notes = Notes {}
  expect notes.recovered_years(road).is_empty()
  notes.write(Place { lot: 8, depth: 1 }, "RAINBOW PIES")
  notes.write(Place { lot: 6, depth: 0 }, "STAR MARKET")

  // The same name hung at mile 6 from 1937 to 1945, but she hasn't read it there.
  expect notes.recovered_years(road)
    == [1930, 1931, 1932, 1933, 1934, 1935, 1936, 1946, 1947, 1948, 1949, 1950, 1951]
}

test "a stranger's sign recovers no year" {
  road = Highway(54)
  var notes = Notes {}
  notes.write(Place { lot: 2, depth: 2 }, "VEGA CURIOS")
  expect notes.has_read(road, Place { lot: 2, depth: 2 })
  expect not notes.has_read(road, Place { lot: 2, depth: 1 })
  expect not notes.has_recovered(road, 1986)
}

test "a note that doesn't match its wall counts for nothing, and none is written twice" {
  road = Highway(54)
  var notes = Notes {}
  notes.write(motel, "SUNSET LODGE")
  notes.write(motel, "SUNSET LODGE")
  notes.write(Place { lot: 99, depth: 99 }, "MIRAGE LODGE")
  expect notes.readings.size == 2 and not notes.has_read(road, motel)
}

test "relighting shows each lot's sign of that year, with only the letters that she knows" {
  road = Highway(54)
  var notes = Notes {}
  notes.write(motel, "MIRAGE LODGE")
  expect notes.lit_sign(road, 2, 1968) == motel
  expect notes.lit_sign(road, 1, 1966) == Place { lot: 1, depth: 0 }
  expect notes.lit_sign(road, 1, 1967) is none  // It stood empty.
  expect notes.lit_sign(road, 1, 1970) is none  // The year isn't recovered.
  expect spell(notes.known_letters(road, motel)) == "MIRAGE LODGE"
  expect spell(notes.known_letters(road, Place { lot: 1, depth: 0 })) == "_E_ H___ _A_TS"
}

test "a dated photograph recovers its one year, and reads no sign" {
  road = Highway(54)
  index = road.shoebox.find_where(it => it.year == 1968) else panic("no photograph")
  var notes = Notes {}
  for _ in 0..2 { notes.date(index, 1968) }

  expect notes.dates.size == 1 and notes.dated_photographs(road) == [road.shoebox[index]]
  expect notes.recovered_years(road) == [1968] and notes.found_chapters(road).is_empty()
  expect notes.lit_sign(road, 2, 1968) == motel and not notes.has_read(road, motel)

  // The motel's years include it.
  notes.write(motel, "MIRAGE LODGE")
  expect notes.recovered_years(road).size == 17
}

test "a date that doesn't match its photograph counts for nothing" {
  road = Highway(54)
  index = road.shoebox.find_where(it => it.year == 1945) else panic("no photograph")

  // 1946 is the year of another photograph of the same three buildings.
  notes = Notes {
    dates: [(index, 1946), (index, 1944), (index, 5000), (-1, 1945), (10, 1945)].map(
      ((at, year)) => Dating { index: at, year }
    ),
  }

  expect notes.dated_photographs(road).is_empty() and notes.recovered_years(road).is_empty()
}
