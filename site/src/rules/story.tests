// Every year that a passage mentions, in order.
fn years_in(passage: Str) -> List<Int> {
  passage.split_in(ascii_set(" ,.")).filter_map(word => word.to_int()).filter(n => n > 999)
}

// This goes to the wall itself, so that a slip in `stay_in` isn't in the test too.
fn on_the_wall(road: Highway, chapter: Chapter) -> read Stay {
  place = road.place_of(chapter)
  road.buildings[place.lot].layers[place.depth].stay
}

test "on every highway, the story's years agree with the road" {
  set_time_limit(120s)
  for number in 1..=999 {
    road = Highway(number)
    (kitchen, motel) = (on_the_wall(road, :kitchen), on_the_wall(road, :motel))
    expect years_in(tell(road, :kitchen)) == [kitchen.first]
    expect years_in(tell(road, :motel)) == [road.bypass_year, motel.last]
    expect motel.first < road.bypass_year <= motel.last

    // The founder outlives his motel, and has gone before his widow needs nursing.
    [death] = years_in(tell(road, :aftermath)) else panic("the founder dies once")
    expect motel.last < death < on_the_wall(road, :homecoming).first
    for chapter in [Chapter.arrival, :expansion, :homecoming] {
      expect years_in(tell(road, chapter)).is_empty()
    }

    if tell(road, :kitchen).contains("troop buses") { expect kitchen.covers(1942) }

    // In 1945 the relit strip still has gas rationing.
    is_peace = on_the_wall(road, :expansion).first > 1945
    expect tell(road, :expansion).contains("the war over") == is_peace
  }
}

test "on every highway, each chapter names its own sign and who kept it" {
  set_time_limit(120s)
  for number in 1..=999 {
    road = Highway(number)
    for chapter in Chapter.all.filter(it => it != :expansion) {
      (told, stay) = (tell(road, chapter), on_the_wall(road, chapter))
      expect road.directory.filter(listed => mentions(told, listed.name)) == [stay.business]
      for word in stay.owner.words() { expect word == road.family.surname or told.contains(word) }
    }

    // They built the first place, and the ovens went down the road under the same name.
    expect road.place_of(:arrival).depth == 0
    expect on_the_wall(road, :kitchen).ending == :moved(road.place_of(:expansion).lot)
    expect on_the_wall(road, :expansion).business == on_the_wall(road, :kitchen).business
    expect on_the_wall(road, :homecoming).ending == :lasted
  }
}

fn mentions(passage: Str, name: Str) -> Bool { passage.upper_ascii().contains(" {name}") }

test "on every highway, the register's entry is from the motel's good years" {
  set_time_limit(120s)
  for number in 1..=999 {
    road = Highway(number)
    motel = on_the_wall(road, :motel)
    told = epilogue(road).join(" ")
    [year] = years_in(told) else panic("the register has one entry")
    expect motel.first <= year <= motel.last and year < road.bypass_year

    // That's the night that the last door offers to relight.
    expect year == year_of_the_key(road)
    expect road.directory.filter(listed => mentions(told, listed.name)) == [motel.business]
    expect told.contains(" room {road.family.room},")
    expect told.starts_with("{on_the_wall(road, :homecoming).owner} turns the key")

    // Each highway keeps its ending, and the reply is about the same guests as the entry.
    endings = [("February", "the baby"), ("August", "got clear"), ("June", "the sign on")]
    (month, reply) = endings[number % 3]
    expect told.contains("“{month} {year}.") and told.contains(reply)
  }
}
