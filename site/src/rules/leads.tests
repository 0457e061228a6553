fn notes_on(road: Highway, found: [Chapter]) -> Notes {
  var notes = Notes {}
  for chapter in found {
    notes.write(road.place_of(chapter), stay_in(road, chapter).business.name)
  }

  notes
}

fn open_leads(found: [Chapter]) -> List<Chapter> {
  road = Highway(54)
  Chapter.all.filter(chapter => has_lead(road, notes_on(road, found), chapter))
}

expect open_leads([]) == [:motel]
expect open_leads([:motel]) == [:expansion, :aftermath]
expect open_leads([:arrival]) == [:kitchen, :motel]

test "whatever she has found, there's a lead until she has found it all" {
  bits = each(0..64)
  found = Chapter.all.filter(chapter => (bits >> Int(chapter)) & 1 == 1)
  expect open_leads(found).is_empty() == (found.size == 6)
}

test "a bearing is taken from a place that she has found" {
  road = Highway(54)
  expect describe(road, notes_on(road, [:motel]), :expansion)
    .ends_with("a bakery 6 miles east of the Mirage Lodge.")
  expect describe(road, notes_on(road, [:kitchen]), :expansion)
    .ends_with("a bakery 3 miles east of her first one.")
}

test "on every highway, each lead is true of its place" {
  set_time_limit(120s)
  for number in 1..=999 {
    road = Highway(number)
    notes = notes_on(road, [:motel])
    for chapter in [Chapter.arrival, :motel] {
      place = road.place_of(chapter)
      expect place.depth == 0
      expect road.buildings[place.lot].built_as == stay_in(road, chapter).business.trade
    }

    for chapter in [Chapter.kitchen, :homecoming] {
      lead = describe(road, notes, chapter)
      named = road.buildings.find_where(building => lead.ends_with(" {building.built_as.noun}."))
      expect named == road.place_of(chapter).lot
    }

    offset: Int = road.place_of(:expansion).lot - road.place_of(:motel).lot
    expect describe(road, notes, :expansion).contains(" {offset.abs()} mile")
    expect describe(road, notes, :expansion).contains(" west of ") == (offset < 0)
    expect road.place_of(:aftermath).depth > 0
  }
}
