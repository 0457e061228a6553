// Notes for a test to start from. The helpers that work the page are in ../helpers.tests.
import ./highway { Highway }
import ./notes { Notes }
import ./people { Chapter }
import ./simulation { Place }

// On Highway 54, Mirage Garage at mile 5 and Oasis Diner at mile 7. They date the 1939 photograph.
pub const two_signs: List<Place> = [Place { lot: 4, depth: 0 }, Place { lot: 6, depth: 1 }]

pub fn family_signs(road: Highway, chapters: [Chapter] = Chapter.all) -> List<Place> {
  chapters.map(chapter => road.place_of(chapter))
}

// Her notes once she has read these signs, and dated the photographs of these years.
pub fn having_read(road: Highway, signs: [Place], dated: [Int] = []) -> Notes {
  var notes = Notes {}
  for sign in signs { notes.write(sign, road.layer(sign).stay.business.name) }
  for year in dated { notes.date(index_of(road, year), year) }

  notes
}

// Where the photograph of this year is in the box.
pub fn index_of(road: Highway, year: Int) -> Size {
  road.shoebox.find_where(it => it.year == year) else panic("no photograph of {year}")
}
