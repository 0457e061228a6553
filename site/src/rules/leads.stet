// Where to look next. Each chapter that she finds points to the one before it and the one after.
import ./highway { Highway }
import ./notes { Notes }
import ./people { Chapter }
import ./records { in_title_case }
import ./simulation { Place }
import ./story { name_in, stay_in }

// The key is a lead to the motel, so there's always one to follow until the history is whole.
pub fn has_lead(road: Highway, notes: Notes, chapter: Chapter) -> Bool {
  claim result
    == (not notes.has_read(road, road.place_of(chapter))
      and (chapter == :motel or any other: Chapter {
        (Int(other) - Int(chapter)).abs() == 1 and notes.has_read(road, road.place_of(other))
      }))

  not notes.has_found(road, chapter)
    and (chapter == :motel or found_neighbor(road, notes, chapter) is not none)
}

// She's never left with nothing to go on, on any highway and in whatever order she finds things.
pub proof fn there_is_always_a_lead(road: Highway, notes: Notes) {
  claim notes.is_complete(road) != any chapter: Chapter { has_lead(road, notes, chapter) }
}

fn found_neighbor(road: Highway, notes: Notes, chapter: Chapter) -> Chapter? {
  claim if result is some(other) {
    (Int(other) - Int(chapter)).abs() == 1 and notes.has_read(road, road.place_of(other))
  }

  notes.found_chapters(road).last_where(found => (Int(found) - Int(chapter)).abs() == 1)
}

pub fn describe(road: Highway, notes: Notes, chapter: Chapter) -> Text {
  family = road.family
  place = road.place_of(chapter)
  trade = stay_in(road, chapter).business.trade.with_article()
  built_as = road.buildings[place.lot].built_as.with_article()
  match chapter {
    :arrival => "A deed shows that {family.founder} built their first place himself. It was "
      + "{trade}, and the roof should give it away."
    :kitchen => "{family.wife} first had {trade} in a building that was put up as {built_as}."
    :expansion => "A menu shows that after the war, {family.wife} had {trade} "
      + "{bearing(road, place, found_neighbor(road, notes, chapter) else :motel)}."
    :motel => "Find the {name_in(road, :motel)}. Motels were built under a row of gables, and its "
      + "name will be in the oldest coat of paint."
    :aftermath => "A clipping says that {family.daughter} {family.surname} opened {trade}, and "
      + "painted its name straight over that of {name_beneath(road, place)}."
      + if has_double(road, place) { " The building was put up as {built_as}." } else { "" }
    :homecoming => "A Christmas card mentions {family.grandchild}, who has {trade} in a building "
      + "that was put up as {built_as}."
  }
}

// Such as "2 miles west of the Mirage Lodge".
fn bearing(road: Highway, place: Place, landmark: Chapter) -> Text {
  miles: Int = place.lot - road.place_of(landmark).lot
  side = if miles < 0 { "west" } else { "east" }
  name = if landmark == :motel { "the {name_in(road, landmark)}" } else { "her first one" }
  "{miles.abs().with_noun("mile", "miles")} {side} of {name}"
}

fn name_beneath(road: Highway, place: Place) -> Text {
  in_title_case(road.layer(Place { ..place, depth: place.depth - 1 }).stay.business.name)
}

// Whether the same trade painted over the same name on another wall, as it can once that has moved.
fn has_double(road: Highway, place: Place) -> Bool {
  road.places().any(
    other => other.lot != place.lot
      and other.depth > 0
      and road.layer(other).stay.business.trade == road.layer(place).stay.business.trade
      and name_beneath(road, other) == name_beneath(road, place)
  )
}
