// Which year each way of relighting the strip gives her, and where she stands to see it.
import ./building { Year }
import ./highway { Highway }
import ./notes { Notes }
import ./people { Chapter }
import ./photographs { Photograph }
import ./story

pub data Night { lot: Size, year: Year }

// One of the family's places, in the middle of its years.
pub fn heyday(road: Highway, chapter: Chapter) -> Night {
  stay = story.stay_in(road, chapter)
  Night { lot: road.place_of(chapter).lot, year: (stay.first + stay.last) / 2 }
}

pub fn of_photograph(photograph: Photograph) -> Night {
  Night { lot: photograph.middle(), year: photograph.year }
}

// The motel, in the year that her mother stayed there.
pub fn of_the_key(road: Highway) -> Night {
  Night { lot: road.place_of(:motel).lot, year: story.year_of_the_key(road) }
}

// What "Relight the strip" gives at this stop. It's the first of these four that she has.
pub fn choose(road: Highway, notes: Notes, stop: Size) -> Night? {
  places = notes.found_chapters(road).map(chapter => heyday(road, chapter))
  dated = notes.dated_photographs(road).map(it => of_photograph(it)).sorted_by(it => it.year)

  place_here = places.first_where(it => it.lot == stop)
  photograph_here = dated.last_where(it => it.lot == stop)
  latest_place = places.last()
  latest_photograph = dated.last()
  place_here else photograph_here else latest_place else latest_photograph
}
