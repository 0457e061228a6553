// What the traveler has worked out about one highway, and what that lets her see.
import json { Json }
import ./building { first_year, last_year }
import ./highway { Highway }
import ./people { Chapter }
import ./photographs { Photograph }
import ./simulation { Place }
import ./weathering { Remains, fits, fresh_paint }

// A reading keeps the name, so that a note which doesn't match its wall counts for nothing.
pub data Reading { lot: Size, depth: Size, name: Text }
pub Reading is Json

// The year that she gave the photograph at this place in the box. A wrong one counts for nothing.
pub data Dating { index: Int, year: Int }
pub Dating is Json

pub data Notes { readings: List<Reading> = [], has_knocked: Bool = false, dates: List<Dating> = [] }
pub Notes is Json

pub fn Notes.has_read(self, road: Highway, place: Place) -> Bool {
  require road.has(place)
  spec sign = road.buildings[place.lot].layers[place.depth].stay.business
  claim result == @readings.has(Reading { lot: place.lot, depth: place.depth, name: sign.name })

  name = road.layer(place).stay.business.name
  @readings.any(it => it.lot == place.lot and it.depth == place.depth and it.name == name)
}

pub fn Notes.write(edit self, place: Place, name: Str) {
  claim @has_knocked == old @has_knocked and @dates == old @dates
  claim every reading: Reading {
    @readings.has(reading)
      == ((old @readings).has(reading)
        or (reading.lot == place.lot and reading.depth == place.depth and reading.name == name))
  }

  // The right name reads this sign, and no other. No name makes her forget one that she had read.
  claim every road: Highway {
    every sign: Place {
      if road.has(sign) {
        @has_read(road, sign)
          == ((old self).has_read(road, sign)
            or (sign == place and name == road.layer(sign).stay.business.name))
      }
    }
  }

  reading = Reading { lot: place.lot, depth: place.depth, name }
  if not @readings.has(reading) { @readings.push(reading) }
}

pub fn Notes.has_dated(self, road: Highway, index: Size) -> Bool {
  require index < road.shoebox.size

  @dates.has(Dating { index, year: road.shoebox[index].year })
}

// This reads no sign, so it can't give her a chapter, a lead or the last door.
pub fn Notes.date(edit self, index: Size, year: Int) {
  claim @readings == old @readings and @has_knocked == old @has_knocked

  // The right year dates this photograph, and no other. No year makes her forget a date.
  claim every road: Highway {
    every other, photograph in road.shoebox {
      @has_dated(road, other)
        == ((old self).has_dated(road, other) or (other == index and year == photograph.year))
    }
  }

  dating = Dating { index, year }
  if not @dates.has(dating) { @dates.push(dating) }
}

pub fn Notes.dated_photographs(self, road: Highway) -> List<Photograph> {
  claim every wanted: Photograph {
    result.has(wanted)
      == any index, photograph in road.shoebox { photograph == wanted and @has_dated(road, index) }
  }

  var dated = List<Photograph>()
  for index, photograph in road.shoebox {
    if @has_dated(road, index) { dated.push(photograph) }
  }

  dated
}

pub fn Notes.has_found(self, road: Highway, chapter: Chapter) -> Bool {
  @has_read(road, road.place_of(chapter))
}

pub fn Notes.found_chapters(self, road: Highway) -> List<Chapter> {
  claim every chapter: Chapter {
    result.has(chapter) == @has_read(road, road.place_of(chapter))
  }

  Chapter.all.filter(chapter => @has_found(road, chapter))
}

pub fn Notes.is_complete(self, road: Highway) -> Bool {
  claim result == every chapter: Chapter { @has_read(road, road.place_of(chapter)) }

  // The trail ends just when she has placed the family in every year. No photograph stands in.
  claim result == every year in first_year..=last_year { @has_placed_family(road, year) }

  prove every chapter: Chapter {
    place = road.place_of(chapter)
    @has_placed_family(road, road.layer(place).stay.first) == @has_read(road, place)
  }

  Chapter.all.all(chapter => @has_found(road, chapter))
}

// Whether she knows where the family was in this year.
fn Notes.has_placed_family(self, road: Highway, year: Int) -> Bool {
  claim every chapter: Chapter {
    stay = road.layer(road.place_of(chapter)).stay
    if stay.first <= year <= stay.last { result == @has_read(road, road.place_of(chapter)) }
  }

  claim if result { not @readings.is_empty() and first_year <= year <= last_year }

  Chapter.all.any(
    chapter => @has_found(road, chapter) and road.layer(road.place_of(chapter)).stay.covers(year)
  )
}

// A year is recovered once she has read the family's sign of that year, or dated its photograph.
pub fn Notes.has_recovered(self, road: Highway, year: Int) -> Bool {
  spec is_dated = any index, photograph in road.shoebox {
    photograph.year == year and @dates.has(Dating { index, year })
  }

  claim every chapter: Chapter {
    stay = road.layer(road.place_of(chapter)).stay
    if stay.first <= year <= stay.last {
      result == (@has_read(road, road.place_of(chapter)) or is_dated)
    }
  }

  // Nothing is given away to a blank notebook, and no year outside the sixty is ever lit.
  claim if result {
    not (@readings.is_empty() and @dates.is_empty()) and first_year <= year <= last_year
  }

  @has_placed_family(road, year) or @dated_photographs(road).any(it => it.year == year)
}

pub fn Notes.recovered_years(self, road: Highway) -> List<Int> {
  claim every year: Int { result.has(year) == @has_recovered(road, year) }
  claim every i in 1..result.size { result[i - 1] < result[i] }

  var years = List<Int>()
  for year in first_year..=last_year {
    if @has_recovered(road, year) { years.push(year) }
  }

  years
}

// The letters that she knows of a sign: all of them if she has read it, or else those that survive.
pub fn Notes.known_letters(self, road: Highway, place: Place) -> Remains {
  require road.has(place)
  claim fits(result, road.layer(place).stay.business.name)
  claim if @has_read(road, place) {
    every mark in result { mark is not none }
  } else {
    result == road.layer(place).remains
  }

  layer = road.layer(place)
  if @has_read(road, place) { fresh_paint(layer.stay.business.name) } else { layer.remains }
}

// The sign that lights up on this lot when she relights the strip in this year.
pub fn Notes.lit_sign(self, road: Highway, lot: Size, year: Int) -> Place? {
  require lot < road.buildings.size
  claim if result is some(place) { place.lot == lot and road.has(place) }
  claim every depth, layer in road.buildings[lot].layers {
    (result == Place { lot, depth })
      == (@has_recovered(road, year) and layer.stay.first <= year <= layer.stay.last)
  }

  if not @has_recovered(road, year) { return none }
  Place { lot, depth: try road.buildings[lot].layer_in(year) }
}
