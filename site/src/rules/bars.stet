// What the chart shows of the signs. It's drawn from these alone.
import ./building { Stay }
import ./highway { Highway }
import ./notes { Notes }
import ./people { Chapter }
import ./simulation { Place }

pub data Bar { key place: Place, stay: Stay, is_family: Bool }

// There's a true bar for each sign that she has read, and none for any other.
pub fn bars_of(road: Highway, notes: Notes) -> List<Bar> {
  claim every place: Place {
    (any bar in result { bar.place == place }) == (road.has(place) and notes.has_read(road, place))
  }

  claim every bar in result {
    road.has(bar.place)
      and bar.stay == road.layer(bar.place).stay
      and bar.is_family == any chapter: Chapter { road.place_of(chapter) == bar.place }
  }

  road.places().filter(place => notes.has_read(road, place)).map(place => Bar {
    place,
    stay: road.layer(place).stay,
    is_family: road.chapter_at(place) is not none,
  })
}
