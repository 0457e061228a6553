import test_tabs { BrowserTab, becomes_true, css, wait }
import ../helpers {
  are_just, mile_on_map, progress, read_sign, relit_year, resume, set_out, stop_at,
}
import ../rules/highway { Highway }
import ../rules/sample_notes { two_signs }
import ../rules/story

with test_tabs

fn relight_motel() -> BrowserTab {
  tab = set_out()
  read_sign(tab, 3, "Oldest coat", "mirage lodge")
  tab.click("Relight 1960")
  wait(2s)
  tab
}

fn lit_lots(tab: BrowserTab) -> List<Int> {
  List.filled_by(10, lot => lot).filter(lot => tab.count(css("[data-lit='{lot}']")) == 1)
}

fn neon(tab: BrowserTab, lot: Int, size: Int) -> Text {
  var lit = ""
  for at in 0..size {
    tube = css("[data-lit='{lot}'] .core [data-at='{at}']")
    lit += if tab.count(tube) == 0 { "_" } else { tab.attribute(tube, "data-letter") else "?" }
  }

  lit
}

test "nothing can be relit until she has found the family" {
  tab = set_out()
  read_sign(tab, 3, "Top coat", "vega curios")
  tab.click("Back to the car")
  wait(2s)
  expect progress(tab) == ["1 of 34 signs read", "0 of 60 years recovered"]
  expect not tab.is_visible("Relight the strip")

  read_sign(tab, 3, "Oldest coat", "mirage lodge")
  tab.click("Back to the car")
  wait(2s)
  expect progress(tab) == ["2 of 34 signs read", "17 of 60 years recovered"]
  expect tab.count(css(".band .recovered")) == 17
  tab.click("Relight the strip")
  expect relit_year(tab) == "1960"
}

test "a relit year has that year's businesses, and only the letters that she knows" {
  tab = relight_motel()
  expect lit_lots(tab) == [1, 2, 4, 5, 6, 7, 8, 9] and tab.count(css(".route .lit")) == 8
  expect neon(tab, 2, 12) == "MIRAGE LODGE" and neon(tab, 1, 14) == "_E_ H___ _A_TS"
  expect tab.count(css(".lot")) == 9 and tab.count(css(".interstate")) == 0
  expect tab.attribute(css(".lot:has(.boards)"), "data-lot") == "3"
  expect tab.is_visible("The boom years · 4,200 cars a day · 8 open")

  tab.type("Year", "1967")
  expect lit_lots(tab) == [0, 2, 6, 7, 8] and tab.count(css(".interstate")) == 1
  expect tab.is_visible("After the interstate · 150 cars a day · 5 open")
}

test "the caption says what's at each stop" {
  tab = relight_motel()
  expect tab.is_visible("Mile 3: Mirage Lodge, kept by Anton and Pearl Haddad")
  tab.click("Mile 1")
  expect tab.is_visible("Mile 1: nothing but sagebrush yet")
  tab.click("Mile 2")
  expect tab.is_visible("Mile 2: an ice cream stand whose sign you haven't read")
  tab.click("Mile 4")
  expect tab.is_visible("Mile 4: standing empty")
  tab.click("Drive to the family's Mirage Lodge")
  expect tab.is_visible("Mile 3: Mirage Lodge, kept by Anton and Pearl Haddad")
}

test "a year that she hasn't recovered stays dark" {
  tab = relight_motel()
  tab.type("Year", "1951")
  expect lit_lots(tab).is_empty() and tab.has_text(css(".relighting"), "the strip stays dark")
  tab.type("Year", "1952")
  expect lit_lots(tab).has(2)
}

test "playing runs through the recovered years, and leaving stops it" {
  tab = relight_motel()
  tab.type("Year", "1966")
  tab.click("Play")
  wait(3s)
  expect relit_year(tab) == "1968"
  tab.click("Play")
  expect relit_year(tab) == "1952" and tab.is_visible("Pause")
  tab.click("Back to today")
  wait(3s)
  expect tab.is_visible("Stop and look") and lit_lots(tab).is_empty()
}

test "Pause holds the year, and so does a click on the slider" {
  tab = relight_motel()
  tab.click("Play")
  expect becomes_true(2s, () => relit_year(tab) == "1962")
  tab.click("Pause")
  wait(2s)
  expect relit_year(tab) == "1962"

  tab.click("Play")
  tab.point_at("Year", 1.0, tab.bounding_box("Year").height / 2.0)
  tab.pointer_down()
  tab.pointer_up()
  wait(2s)
  expect relit_year(tab) == "1930" and tab.has_text(css(".relighting"), "the strip stays dark")
  expect tab.is_visible("Play")
}

test "a lit sign has its own trade's emblem, and the traffic thins after the bypass" {
  tab = relight_motel()
  expect tab.count(css(".passing")) == 9

  // The dance hall at mile 9 was a grocery by then.
  tab.click("Directory")
  grocers = tab.attribute(css(".directory section:nth-of-type(7) h3 path:first-child"), "d")
  expect tab.texts(css(".directory h3"))[6] == "Grocers"
  expect tab.attribute(css("[data-lit='8'] .emblem path:first-child"), "d") == grocers
  expect tab.attribute(css("[data-lit='2'] .emblem path:first-child"), "d") != grocers

  tab.type("Year", "1965")
  expect tab.count(css(".passing")) == 9 and tab.count(css(".interstate")) == 0
  tab.type("Year", "1966")
  expect tab.count(css(".passing")) == 1 and tab.count(css(".interstate")) == 1
}

// She has read the family's second and fifth places, and the oldest sign at mile 1.
test "in each of the sixty years, the strip lights what hung there, as far as she knows it" {
  set_time_limit(120s)
  road = Highway(999)
  signs = [road.place_of(:kitchen), road.place_of(:aftermath), road.places()[0]]
  tab = resume(road, signs)
  tab.click("Relight the strip")
  decade = each(1930, 1940, 1950, 1960, 1970, 1980)
  for night in decade..decade + 10 {
    tab.type("Year", "{night}")
    is_recovered = 1938 <= night <= 1945 or 1969 <= night <= 1979
    var tubes = List<Text>(), boards = List<Text>(), dots = List<Text>()
    for place in road.places() {
      (lot, layer) = (place.lot, road.layer(place))
      if not is_recovered or not layer.stay.first <= night <= layer.stay.last { continue }
      board = "[data-lit='{lot}'][transform='translate({lot * 730} 505)']"
      boards.push(board)
      dots.push("[aria-label='Mile {lot + 1}'] .lit")
      for at, letter in layer.stay.business.name.bytes {
        if layer.remains[at] is none and not signs.has(place) { continue }
        tubes.push("{board} .core [data-at='{at}'][data-letter='{Char(letter)}']")
      }
    }

    expect relit_year(tab) == "{night}"
    expect are_just(tab, "[data-lit]", boards) and are_just(tab, ".route .lit", dots)
    expect are_just(tab, ".core [data-letter]", tubes)

    // A night that she hasn't recovered has today's ten ruins.
    built = road.buildings.count(building => building.layers[0].stay.first <= night)
    expect tab.count(css(".lot")) == if is_recovered { built } else { 10 }
  }
}

test "relighting starts at the family's place that she's at, and playing skips a gap" {
  road = Highway(999)
  tab = resume(road, [road.place_of(:kitchen), road.place_of(:aftermath)])
  tab.click("Relight the strip")
  expect relit_year(tab) == "1974" and tab.has_text(css(".here"), "Mile 6: Blue Moon Freeze")
  tab.click("Back to today")
  tab.click("Mile 2")
  tab.click("Relight the strip")
  expect relit_year(tab) == "1941" and tab.has_text(css(".here"), "Mile 2: Vega Cafe")

  tab.type("Year", "1945")
  tab.click("Play")
  wait(1s)
  expect relit_year(tab) == "1969" and tab.is_visible("Drive to the family's Blue Moon Freeze")
}

// Mile 6 was the family's bakery then. She has read the signs on either side of it.
test "a photograph's night is lit before she has found the family, and doesn't give them away" {
  set_time_limit(60s)
  tab = resume(Highway(54), two_signs, dated: [1939])
  expect progress(tab) == ["2 of 34 signs read", "1 of 60 years recovered"]
  expect tab.count(css(".band .recovered")) == 1 and tab.count(css(".lead")) == 1
  tab.click("Relight the strip")
  expect relit_year(tab) == "1939"
    and tab.is_visible("Mile 6: a bakery whose sign you haven't read")
  expect [neon(tab, 4, 13), neon(tab, 5, 12), neon(tab, 6, 11)]
    == ["MIRAGE GARAGE", "RA_____ PIE_", "OASIS DINER"]
  for mile in 1..=10 {
    tab.click("Mile {mile}")
    expect not tab.has_text(css(".relighting"), "family")
    expect not ["rainbow pies", "haddad"].any(word => tab.screen().lower_ascii().contains(word))
  }

  for dark in ["1938", "1940"] {
    tab.type("Year", dark)
    expect lit_lots(tab).is_empty() and tab.has_text(css(".relighting"), "the strip stays dark")
  }
}

test "playing takes in the photographs' years, and only a place that she has found is pointed to" {
  road = Highway(54)
  tab = resume(road, [road.place_of(:motel)], dated: [1985, 1939, 1972])
  tab.click("Relight the strip")
  tab.click("Mile 1")
  tab.type("Year", "1968")
  expect tab.texts(css(".caption button")) == ["Drive to the family's Mirage Lodge"]
  tab.click("Play")
  wait(1s)
  expect relit_year(tab) == "1972" and tab.count(css(".caption button")) == 0
  wait(2s)
  expect relit_year(tab) == "1985"
  tab.click("Play")
  expect relit_year(tab) == "1939"
}

test "relighting starts with what she has at this stop, and prefers the family to a photograph" {
  road = Highway(54)
  (found, mile, lit, at) = each(
    (false, 1, "1985", 2),
    (false, 6, "1939", 6),
    (true, 1, "1974", 10),
    (true, 6, "1939", 6),
    (true, 7, "1933", 7),
  )
  places = [road.place_of(:arrival), road.place_of(:aftermath)]
  tab = resume(road, places.filter(_ => found), dated: [1985, 1939, 1972])
  tab.click("Mile {mile}")
  tab.press("r")
  expect relit_year(tab) == lit and tab.has_text(css(".here"), "Mile {at}:")
}

test "of two photographs that were taken at her stop, relighting takes the later" {
  tab = resume(Highway(54), [], dated: [1939, 1945, 1946])
  for label in ["Mile 5", "Relight the strip"] { tab.click(label) }

  expect relit_year(tab) == "1946" and mile_on_map(tab) == "Mile 5"
  tab.type("Year", "1945")
  expect tab.is_visible("Gas rationing · 350 cars a day · 6 open")
  for label in ["Back to today", "Mile 6", "Relight the strip"] { tab.click(label) }

  expect relit_year(tab) == "1939" and tab.is_visible("The Depression · 600 cars a day · 6 open")
}

test "a double click relights the year that one click does, and the slider works a second later" {
  set_time_limit(60s)
  (width, height) = each((1280, 800), (1366, 650), (1920, 900))
  road = Highway(54)
  tab = resume(road, [road.place_of(:motel)])
  tab.resize(width, height)
  tab.double_click("Relight the strip")
  expect relit_year(tab) == "1960" and lit_lots(tab).has(2)

  wait(1s)
  slider = tab.bounding_box("Year")
  tab.point_at("Year", slider.width - 1.0, slider.height / 2.0)
  tab.pointer_down()
  tab.pointer_up()
  expect relit_year(tab) == "1989" and tab.has_text(css(".relighting"), "the strip stays dark")
}

// Brings a button that relights a year under her hand, and returns its target and that year.
fn find_way_in(tab: BrowserTab, way: Str) -> (Text, Text) {
  match way {
    "dashboard" => {
      tab.click("Mile 3")
      ("Relight the strip", "1960")
    }
    "wall" => {
      stop_at(tab, 3)
      tab.click("Mirage Lodge")
      ("Relight 1960", "1960")
    }
    "last door" => {
      tab.click("Knock on the door")
      (css("dialog .primary"), "{story.year_of_the_key(Highway(54))}")
    }
    else => {
      for label in ["Relight the strip", "Shoebox"] { tab.click(label) }

      ("Relight 1939 at mile 6", "1939")
    }
  }
}

// Where the second half falls depends on the window, so this aims it at the slider.
test "whichever button relights a year, the second half of a double click or tap doesn't change it" {
  set_time_limit(120s)
  road = Highway(54)
  way = each("dashboard", "wall", "last door", "shoebox")
  signs = if way == "last door" { road.places() } else { [road.place_of(:motel)] }
  tab = resume(road, signs, dated: [1939])
  (button, lit) = find_way_in(tab, way)
  wait(1s)
  tab.click(button)
  (slider, dashboard) = (tab.bounding_box("Year"), tab.bounding_box("Dashboard"))
  (x, y) = (slider.x - dashboard.x + 2.0, slider.y - dashboard.y + slider.height / 2.0)
  tab.point_at("Dashboard", x, y)
  tab.pointer_down()
  tab.pointer_up()
  expect relit_year(tab) == lit

  wait(600ms)
  tab.finger_down("Dashboard", x, y)
  tab.finger_up()
  expect relit_year(tab) == lit

  // From then on it takes each press, however quick.
  wait(200ms)
  for (across, chosen) in [(x, "1930"), (x + slider.width - 4.0, "1989")] {
    tab.finger_down("Dashboard", across, y)
    tab.finger_up()
    expect relit_year(tab) == chosen
  }
}
