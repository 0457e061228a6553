// What's kept between visits: which highway she's on, and her notes on each that she has driven.
import json { Json }
import storage
import ./rules/bars { bars_of }
import ./rules/dates { Dated }
import ./rules/highway { Highway, RouteNumber }
import ./rules/names { Confirmed }
import ./rules/notes { Notes }
import ./rules/simulation { Place }

data Glovebox { route: RouteNumber = 54, notebooks: Map<Int, Notes> = Map() }
Glovebox is Json

live glovebox = storage.slot("glovebox", Glovebox {})
live route = @glovebox.value.route

pub live road = Highway(@route)
pub live notebook = @glovebox.value.notebooks.get(@route) else Notes {}
pub live dated = @notebook.dated_photographs(@road)
pub live bars = bars_of(@road, @notebook)

pub fn has_read(place: Place) -> Bool { @notebook.has_read(@road, place) }

pub fn write(sign: Confirmed) {
  @glovebox.change(
    it => it.notebooks.get_or_insert(sign.route, Notes {}).write(sign.place, sign.name)
  )
}

pub fn date(photograph: Dated) {
  @glovebox.change(
    it => it.notebooks.get_or_insert(photograph.route, Notes {})
      .date(photograph.index, photograph.year)
  )
}

pub fn note_the_visit() {
  number = copy @route
  @glovebox.change(it => it.notebooks.get_or_insert(number, Notes {}).has_knocked = true)
}

pub fn take_route(number: RouteNumber) { @glovebox.change(it => it.route = number) }
