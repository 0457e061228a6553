import random
import ./sample_notes { having_read, index_of }

// What she's told on Highway 54, about the photograph of `true_year`.
fn told(signs: [Place], true_year: Int, typed: Str) -> Text {
  road = Highway(54)
  photograph = road.shoebox[index_of(road, true_year)]
  verdict = judge_year(road, having_read(road, signs), photograph, read_year(typed))
  if verdict == :right { "dated" } else { explain(road, photograph, verdict) }
}

fn still(years: Int) -> Text {
  "Your notes still allow {years} years. Read more of these three walls."
}

const mirage_garage = Place { lot: 4, depth: 0 }
const oasis_diner = Place { lot: 6, depth: 1 }
const skyline_service = Place { lot: 7, depth: 2 }
const mirage_lodge = Place { lot: 2, depth: 0 }
const wild_rose_court = Place { lot: 2, depth: 1 }
const rodeo_tavern = Place { lot: 1, depth: 1 }

test "only a whole year from 1930 to 1989 is judged" {
  for typed in [
    "1929",
    "1990",
    "1939.5",
    "soon",
    "",
    "39",
    "-1939",
    "19 39",
    "1939s",
    "9".repeat(40),
  ] {
    expect told([], 1939, typed) == "That isn't a year from 1930 to 1989."
  }

  for typed in ["1930", "1939", "1950", "1989", " 1939\u{a0}"] {
    expect told([], 1939, typed) == still(60)
  }
}

test "two signs date the 1939 photograph" {
  expect told([mirage_garage], 1939, "1940")
    == "No: the building on the left is shown as a garage. That can only be Mirage Garage, which "
      + "wasn't there then."
  expect told([mirage_garage], 1939, "1932")
    == "No: the building on the left wasn't up yet. Its first sign, Mirage Garage, came later."
  for typed in ["1935", "1939"] { expect told([mirage_garage], 1939, typed) == still(7) }

  expect told([mirage_garage, oasis_diner], 1939, "1935")
    == "No: the building on the right is shown as a cafe. That can only be Oasis Diner, which "
      + "wasn't there then."
  expect told([mirage_garage, oasis_diner], 1939, "1939") == "dated"
}

test "a wall with two motels narrows to their years only once she has read both" {
  expect told([mirage_lodge], 1968, "1968") == still(38)
  expect told([mirage_lodge, wild_rose_court], 1968, "1968") == still(21)
  expect told([mirage_lodge, wild_rose_court], 1968, "1975")
    == "No: the building on the right is shown as a motel. That can only be Mirage Lodge or Wild "
      + "Rose Court, which wasn't there then."
  expect told([mirage_lodge, wild_rose_court, rodeo_tavern], 1968, "1968") == "dated"
}

test "a sign rules out its own years where the building is shown empty, or with another emblem" {
  expect told([skyline_service], 1972, "1972") == still(4)
  expect told([skyline_service, oasis_diner], 1972, "1971")
    == "No: Oasis Diner was open then, in the building in the middle, which is shown empty."
  expect told([skyline_service, oasis_diner], 1972, "1972") == "dated"
  expect told([mirage_lodge], 1985, "1960")
    == "No: Mirage Lodge was open then, in the building on the right, which is shown as a curio shop."
}

// A plain model of the three rules in README.md, which strikes out years a sign at a time.
fn plain_years(road: Highway, signs: [Place], photograph: Photograph) -> List<Int> {
  var years = List.filled_by(60, offset => 1930 + offset)
  for lot in photograph.lot..photograph.lot + 3 {
    stays = road.buildings[lot].layers.map(layer => layer.stay)
    emblem = stays.first_where(it => it.first <= photograph.year <= it.last)?.business.trade
    var has_unread_match = false
    for depth, stay in stays {
      if not signs.has(Place { lot, depth }) {
        has_unread_match = has_unread_match or stay.business.trade == emblem
        continue
      }

      if stay.business.trade != emblem {
        years.retain(year => year < stay.first or year > stay.last)
      }

      if depth == 0 { years.retain(year => year >= stay.first) }
    }

    if emblem is not none and not has_unread_match {
      years.retain(
        year => stays.any(it => it.business.trade == emblem and it.first <= year <= it.last)
      )
    }
  }

  years
}

test "on every highway, verdicts follow the rules, and name no mile, year or unread sign" {
  set_time_limit(120s)
  batch = each(0..9)
  var rng = random.new(batch)
  for number in batch * 111 + 1..=batch * 111 + 111 {
    road = Highway(number)
    signs = rng.sample(road.places(), rng.below(road.places().size))
    notes = having_read(road, signs)
    known = signs.map(sign => in_title_case(road.layer(sign).stay.business.name))
    unknown = road.names().map(name => in_title_case(name)).filter(name => not known.has(name))
    for photograph in road.shoebox {
      allowed = plain_years(road, signs, photograph)
      for year in 1930..=1989 {
        verdict = judge_year(road, notes, photograph, year)
        if allowed.has(year) {
          expect verdict == if allowed.size == 1 { :right } else { :undecided(allowed.size) }
          continue
        }

        words = explain(road, photograph, verdict)
        expect verdict is :ruled_out(_) and known.any(name => words.contains(name))
        expect not unknown.any(name => words.contains(name))
        expect not words.bytes.any(byte => byte.is_digit())
      }
    }
  }
}

test "on every highway, reading its three walls dates each photograph" {
  set_time_limit(120s)
  for number in 1..=999 {
    road = Highway(number)
    for photograph in road.shoebox {
      walls = road.places().filter(sign => photograph.lot <= sign.lot <= photograph.lot + 2)
      expect judge_year(road, having_read(road, walls), photograph, photograph.year) == :right
    }
  }
}
