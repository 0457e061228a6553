import ./sample_notes { family_signs, having_read }
import ./trades { Trade }

fn open_leads(found: [Chapter]) -> List<Chapter> {
  road = Highway(54)
  notes = having_read(road, family_signs(road, found))
  Chapter.all.filter(chapter => has_lead(road, notes, chapter))
}

expect open_leads([]) == [:motel]
expect open_leads([:motel]) == [:expansion, :aftermath]
expect open_leads([:arrival]) == [:kitchen, :motel]

test "whatever she has found, there's a lead until she has found it all" {
  bits = each(0..64)
  found = Chapter.all.filter(chapter => (bits >> Int(chapter)) & 1 == 1)
  expect open_leads(found).is_empty() == (found.size == 6)
}

test "a bearing is taken from a place that she has found" {
  road = Highway(54)
  expect describe(road, having_read(road, [road.place_of(:motel)]), :expansion)
    .ends_with("a bakery 6 miles east of the Mirage Lodge.")
  expect describe(road, having_read(road, [road.place_of(:kitchen)]), :expansion)
    .ends_with("a bakery 3 miles east of her first one.")
}

test "on every highway, each lead is true of its place" {
  set_time_limit(120s)
  for number in 1..=999 {
    road = Highway(number)
    notes = having_read(road, [road.place_of(:motel)])
    for chapter in [Chapter.arrival, :motel] {
      place = road.place_of(chapter)
      expect place.depth == 0
      expect road.buildings[place.lot].built_as == stay_in(road, chapter).business.trade
    }

    for chapter in [Chapter.kitchen, :homecoming] {
      lead = describe(road, notes, chapter)
      named = road.buildings.find_where(building => lead.ends_with(" {building.built_as.noun}."))
      expect named == road.place_of(chapter).lot
    }

    offset: Int = road.place_of(:expansion).lot - road.place_of(:motel).lot
    expect describe(road, notes, :expansion).contains(" {offset.abs()} mile")
    expect describe(road, notes, :expansion).contains(" west of ") == (offset < 0)
    expect road.place_of(:aftermath).depth > 0
  }
}

test "on every highway, whoever does as a lead says comes to the family's sign" {
  set_time_limit(120s)
  chapter = each(Chapter.all)
  for number in 1..=999 {
    road = Highway(number)
    for clue in Chapter.all.filter(other => (Int(other) - Int(chapter)).abs() == 1) {
      notes = having_read(road, [road.place_of(clue)])
      expect has_lead(road, notes, chapter)
      lead = describe(road, notes, chapter)
      signs = follow(road, notes, chapter, lead)
      expect signs.has(road.place_of(chapter))
      expect Set.of(signs.map(sign => sign.lot)).size == 1
      if person_in(lead, chapter) is some(person) {
        expect stay_in(road, chapter).owner == "{person} {road.family.surname}"
      }
    }
  }
}

// The signs that a lead could be about. This goes by its words, and never asks where the family
// was.
fn follow(road: Highway, notes: Notes, chapter: Chapter, lead: Str) -> List<Place> {
  road.places().filter(sign => {
    business = road.layer(sign).stay.business
    built_as = road.buildings[sign.lot].built_as
    match chapter {
      :arrival => business.trade == trade_called(between(lead, "It was ", ","))
        and built_as == business.trade
        and sign.depth == 0
      :kitchen => business.trade == trade_called(between(lead, " first had ", " in a building"))
        and built_as == trade_called(between(lead, " put up as ", "."))
      :expansion => {
        [article, noun, miles, _, side, ..] = between(lead, " had ", ".").words().list()
          else panic("a bearing has more words than this")
        distance = miles.to_int() else panic("a distance is a number")
        business.trade == trade_called("{article} {noun}")
          and side == (if sign.lot < landmark(road, notes, lead) { "west" } else { "east" })
          and distance == (sign.lot - landmark(road, notes, lead)).abs()
      }
      :motel => business.name == between(lead, "Find the ", ".").upper_ascii()
        and built_as.roof.lower_ascii() == between(lead, " built under a ", ",")
        and sign.depth == 0
      :aftermath => business.trade == trade_called(between(lead, " opened ", ","))
        and sign.depth > 0
        and road.buildings[sign.lot].layers[sign.depth - 1].stay.business.name
          == between(lead, " over that of ", ".").upper_ascii()
        and (not lead.contains(" put up as ")
          or built_as == trade_called(between(lead, " put up as ", ".")))
      :homecoming => business.trade == trade_called(between(lead, " who has ", " in a building"))
        and built_as == trade_called(between(lead, " put up as ", "."))
        and road.layer(sign).stay.last == 1989
    }
  })
}

// The lot that a bearing is taken from, which has to be one whose sign she has read.
fn landmark(road: Highway, notes: Notes, lead: Str) -> Int {
  called = between(lead, " of ", ".")
  name = if called == "her first one" {
    copy stay_in(road, :kitchen).business.name
  } else {
    called.trim_prefix("the ").upper_ascii()
  }

  reading = notes.readings.first_where(it => it.name == name) else panic("she hasn't read {name}")
  reading.lot
}

fn person_in(lead: Str, chapter: Chapter) -> Str? {
  match chapter {
    :arrival => between(lead, " shows that ", " ")
    :kitchen => lead.cut(' ').0
    :expansion => between(lead, " after the war, ", " ")
    :motel => none
    :aftermath => between(lead, " says that ", " ")
    :homecoming => between(lead, " mentions ", ",")
  }
}

fn trade_called(words: Str) -> Trade {
  Trade.all.first_where(
    trade => words == "{if "aeiou".has(trade.noun[0]) { "an" } else { "a" }} {trade.noun}"
  ) else panic("no trade is called {words}")
}

fn between(text: Str, before: Str, after: Str) -> Str {
  (_, some(rest)) = text.cut_text(before) else panic("{text} doesn't say {before}")
  rest.cut_text(after).0
}

test "on Highway 98, the clipping doesn't send her to a stranger's wall" {
  road = Highway(98)
  notes = having_read(road, [road.place_of(:motel)])
  expect follow(road, notes, :aftermath, describe(road, notes, :aftermath))
    == [road.place_of(:aftermath)]
}
