// One highway as the traveler finds it, made from nothing but its number.
import random { Rng }
import ./building { Building, Layer, Year, first_year, last_year }
import ./directory { Business }
import ./people { Chapter, Family }
import ./photographs { Photograph, qualifies }
import ./simulation { Place, is_unbroken }
import ./weathering { singles_out }

pub type RouteNumber = Int where 1 <= it <= 999, "Choose a number from 1 to 999."

pub type Highway {
  pub readonly number: RouteNumber,
  pub readonly family: Family,
  pub readonly directory: List<Business>,
  pub readonly buildings: List<Building>,
  pub readonly bypass_year: Year,
  pub readonly shoebox: List<Photograph>,
  family_places: List<Place>,
}
  // Every sign on the road fits its own name, and no other in the directory.
  claim every building in @buildings {
    every layer in building.layers {
      singles_out(layer.remains, layer.stay.business.name, names_in(@directory))
    }
  }
  // The family has a sign for each chapter, and their years follow on from 1930 to 1989.
  claim @family_places.size == Chapter.all.size and is_unbroken(@buildings, @family_places)
  // Each photograph is of a view that no other year shows.
  claim every photograph in @shoebox { qualifies(@buildings, photograph) }

pub fn Highway.new(number: RouteNumber) -> Highway {
  // Saved notes rely on every draw, and a new version of Stet may make these differently.
  claim never uses Rng.between
  claim never uses Rng.chance
  claim never uses Rng.choice

  var rng = random.stream(number, 0)
  listed = directory.compile(edit rng)
  family = Family(edit rng)
  history = simulation.run(random.stream(number, 1), listed, family)

  names = names_in(listed)
  var buildings = List<Building>()
  for lot, building in history.buildings {
    invariant buildings.size == lot
    invariant every done in 0..lot { has_same_stays(buildings[done], history.buildings[done]) }

    var worn = copy building
    worn.weather(building.layers.map(layer => exposed_places(layer, edit rng)), names)
    buildings.push(worn)
  }

  var box_rng = random.stream(number, 2)
  shoebox = photographs.fill_box(buildings, edit box_rng)
  Highway {
    number,
    family,
    directory: listed,
    buildings,
    bypass_year: history.bypass_year,
    shoebox,
    family_places: history.family_places,
  }
}

spec fn has_same_stays(worn: Building, fresh: Building) -> Bool {
  worn.layers.size == fresh.layers.size
    and every depth, layer in fresh.layers { worn.layers[depth].stay == layer.stay }
}

// The weather gets at four tenths of the newest letters, and seven tenths of the oldest.
fn exposed_places(layer: Layer, edit rng: Rng) -> List<Int> {
  size = layer.remains.size
  percent = 40 + 30 * (last_year - layer.stay.first) / (last_year - first_year)
  rng.sample(List.filled_by(size, at => at), size * percent / 100)
}

fn names_in(listed: [Business]) -> List<Text> {
  claim result.size == listed.size and every i, business in listed { result[i] == business.name }

  listed.map(business => business.name)
}

pub fn Highway.names(self) -> List<Text> {
  claim result.size == @directory.size
  claim every i, business in @directory { result[i] == business.name }

  names_in(@directory)
}

pub fn Highway.has(self, place: Place) -> Bool {
  place.lot < @buildings.size and place.depth < @buildings[place.lot].layers.size
}

// Many claims go through this, so its own claim stops a change here from changing what they mean.
pub fn Highway.layer(self, place: Place) -> read Layer {
  require @has(place)
  claim never panics
  claim result == @buildings[place.lot].layers[place.depth]

  @buildings[place.lot].layers[place.depth]
}

pub fn Highway.place_of(self, chapter: Chapter) -> Place {
  claim result == @family_places[Int(chapter)] and @has(result)

  @family_places[Int(chapter)]
}

pub fn Highway.chapter_at(self, place: Place) -> Chapter? {
  claim every chapter: Chapter { (result == chapter) == (@place_of(chapter) == place) }

  Chapter.all.first_where(chapter => @place_of(chapter) == place)
}

// Every sign on the road, from the west and from the bare wall.
pub fn Highway.places(self) -> List<Place> {
  claim every place: Place { result.has(place) == @has(place) }
  claim result.size == @buildings.sum(building => building.layers.size)

  var places = List<Place>()
  for lot, building in @buildings {
    for depth in 0..building.layers.size {
      invariant every place: Place {
        places.has(place) == (@has(place) and (place.lot, place.depth) < (lot, depth))
      }

      places.push(Place { lot, depth })
    }
  }

  places
}
