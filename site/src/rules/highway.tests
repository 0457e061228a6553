import codec
import sha256 { Sha256 }
import ./weathering { spell }

// There are few enough highways to try them all.
test "every highway has a history that holds together" {
  set_time_limit(120s)
  for number in 1..=999 {
    road = Highway(number)
    check_buildings(road)
    check_signs(road)
    check_moves(road)
    check_family(road)
  }
}

fn check_buildings(road: Highway) {
  expect road.buildings.size == 10
  for building in road.buildings {
    expect 1 <= building.layers.size <= 5

    // The roof tells the truth about the first business.
    expect building.layers[0].stay.business.trade == building.built_as
    for year in 1930..=1989 {
      expect building.layers.count(layer => layer.stay.first <= year <= layer.stay.last) <= 1
    }
  }
}

fn check_signs(road: Highway) {
  for place in road.places() {
    layer = road.layer(place)
    seen = spell(layer.remains)
    expect seen.has('_')
    expect road.directory.filter(listed => could_be(seen, listed.name)) == [layer.stay.business]
    expect layer.stay.first >= layer.stay.business.trade.since
    expect (layer.stay.ending == :lasted) == (layer.stay.last == 1989)
  }
}

// This is written apart from `fits`, so that one slip can't be in both.
fn could_be(seen: Str, name: Str) -> Bool {
  if seen.size != name.size { return false }
  for at in 0..seen.size {
    if seen[at] != '_' and seen[at] != name[at] { return false }
  }

  true
}

// A name is on two walls only if its business moved, and then it reopened the very next year.
fn check_moves(road: Highway) {
  stays = road.places().map(place => (place.lot, road.layer(place).stay))
  for (_, stay) in stays {
    same = stays.filter(((_, other)) => other.business == stay.business)
    expect same.size == 1 + same.count(((_, other)) => other.ending is :moved(_))
    if stay.ending is :moved(to) {
      expect same.any(((lot, other)) => lot == to and other.first == stay.last + 1)
    }
  }
}

// The family is in business in each of the sixty years, in six different buildings.
fn check_family(road: Highway) {
  var next_year = 1930
  for chapter in Chapter.all {
    stay = road.layer(road.place_of(chapter)).stay
    expect stay.first == next_year and stay.owner == road.family.owner(chapter)
    next_year = stay.last + 1
  }

  expect next_year == 1990
  expect Set.of(Chapter.all.map(chapter => road.place_of(chapter).lot)).size == 6
  expect road.places().count(place => road.layer(place).stay.owner.contains(road.family.surname))
    == 6

  motel = road.layer(road.place_of(:motel)).stay
  expect motel.business.trade == :motel and motel.covers(road.bypass_year)
}

test "a highway's number always gives the same highway" {
  expect Highway(54) == Highway(54)
  expect Highway(54).buildings != Highway(55).buildings
}

// Each is a fingerprint of 111 highways, as they were first released. People's saved notes are
// about those highways, so if this fails, mend the code, and leave these as they are.
const released: List<Text> = [
  "9de198249f61079c", "9a94e615baa4cb70", "56c68632068e4754",
  "cb8ca0d334fbaea0", "8d18d71ec6ada263", "b39e85a941de9ef6",
  "a77cf9d1fd0fee53", "1553d371072f932e", "90d9607be965c66f",
]

test "every highway is the one that was first released under its number" {
  set_time_limit(120s)
  batch = each(0..9)
  expect fingerprint(batch * 111 + 1, batch * 111 + 111) == released[batch]
}

fn fingerprint(from: RouteNumber, to: RouteNumber) -> Text {
  var hash = Sha256()
  for number in from..=to { hash.add(survey(Highway(number))) }

  codec.hex(hash.digest()[..8])
}

// All the facts of a highway, in a form that doesn't depend on how they're stored or worded.
fn survey(road: Highway) -> Text {
  kin = road.family
  var facts = "{road.number}|{road.bypass_year}|{kin.surname}|{kin.hometown}|{kin.room}\n"
  facts += "{kin.founder}|{kin.wife}|{kin.daughter}|{kin.grandchild}\n"
  for listed in road.directory { facts += "{listed.name}|{listed.trade.name}\n" }
  for chapter in Chapter.all {
    facts += "{road.place_of(chapter).lot}|{road.place_of(chapter).depth}\n"
  }

  for building in road.buildings {
    facts += "{building.built_as.name}\n"
    for layer in building.layers {
      stay = layer.stay
      ending = match stay.ending {
        :failed => "failed"
        :sold => "sold"
        :moved(lot) => "moved {lot}"
        :lasted => "lasted"
      }

      facts += "{stay.business.name}|{stay.business.trade.name}|{spell(layer.remains)}|"
      facts += "{stay.owner}|{stay.first}|{stay.last}|{ending}\n"
    }
  }

  facts
}
