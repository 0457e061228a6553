import test_tabs { BrowserTab, css, wait }
import ../helpers {
  are_just, clip_photograph, is_in_sight, mile_in_car, mile_on_map, read_sign, resume, rubbing,
  set_out, take_highway, try_year,
}
import ../rules/highway { Highway }
import ../rules/sample_notes { two_signs }
import ../rules/simulation { Place }

with test_tabs

fn open_chart(road: Highway, signs: [Place]) -> BrowserTab {
  tab = resume(road, signs)
  tab.click("Chart")
  tab
}

fn record(tab: BrowserTab) -> Text { tab.texts(css(".entry p")).join("") }

test "the chart starts with ten empty rows, and gains a bar as she reads a sign" {
  tab = set_out()
  tab.click("Chart")
  expect tab.texts(css(".mile b")) == List.filled_by(10, lot => "{lot + 1}")
  expect tab.texts(css(".decades span")) == ["1930", "1940", "1950", "1960", "1970", "1980"]
  expect tab.count(css(".years > *")) == 0
  read_sign(tab, 3, "Top coat", "vega curios")
  expect tab.count(css(".years > *")) == 1
  expect tab.name_of(css(".mile:nth-child(3) input")) == "Vega Curios, mile 3, 1985–1989"
  expect tab.attribute(css(".bar path:first-child"), "d")
    == tab.attribute(css(".studied .emblem path:first-child"), "d")
}

// Both businesses had a sign at mile 4 too.
test "a bar gives its record, and takes her to its coat, even from a relit night" {
  tab = resume(Highway(54), two_signs, dated: [1939])
  tab.click("Relight the strip")
  tab.click("Chart")
  expect tab.count(css(".bar")) == 2 and tab.count(css(".mile:nth-child(4) .bar, .bar.family")) == 0
  tab.click(css(".mile:nth-child(7) input"))
  expect record(tab) == "Oasis Diner, mile 7. Edna Gentry, 1939–1971. Starved by the interstate."
  tab.click(css(".mile:nth-child(5) input"))
  expect record(tab) == "Mirage Garage, mile 5. Otis Yazzie, 1933–1939. Moved to mile 4."

  tab.click("Go to this coat")
  wait(4s)
  expect rubbing(tab) == "MIRAGE GARAGE"
  expect tab.count(css("[data-lot='4'] .studied:first-child")) == 1
  expect mile_on_map(tab) == "Mile 5"
}

test "each bar lies over its own years on its own row, and the family's are marked" {
  set_time_limit(60s)
  road = Highway(each(3, 54))
  tab = open_chart(road, road.places())
  (rows, boxes) = (tab.bounding_boxes(css(".years")), tab.bounding_boxes(css(".bar")))
  expect boxes.size == road.places().size and tab.count(css(".bar.family")) == 6
  for i, place in road.places() {
    (stay, row, bar) = (road.layer(place).stay, rows[place.lot], boxes[i])
    expect (1930.0 + 60.0 * (bar.x - row.x) / row.width).round() == F64(stay.first)
    expect (60.0 * bar.width / row.width).round() == F64(stay.last - stay.first + 1)
    expect row.y <= bar.y and bar.y + bar.height <= row.y + row.height
    expect tab.count(css(".mile:nth-child({place.lot + 1}) .family:nth-child({place.depth + 1})"))
      == if stay.owner.contains(road.family.surname) { 1 } else { 0 }
  }
}

test "the arrows go through the bars without driving, and the next stop for Tab is the way there" {
  tab = open_chart(Highway(54), two_signs)
  tab.press_in(css(".mile:nth-child(5) input"), "right")
  expect record(tab).starts_with("Oasis Diner") and mile_in_car(tab) == "Mile 1"
  tab.press("up")
  tab.press("tab")
  tab.press("enter")
  wait(4s)
  expect rubbing(tab) == "MIRAGE GARAGE"
}

test "a bar stays chosen while she turns the pages, but not on another highway" {
  tab = open_chart(Highway(54), two_signs)
  tab.click(css(".mile:nth-child(5) input"))
  for page in ["Directory", "Chart"] { tab.click(page) }

  expect record(tab).starts_with("Mirage Garage")
  take_highway(set_out(), "43")
  expect tab.count(css(".bar")) == 0 and not tab.is_visible("Go to this coat")
}

test "a dated photograph is pinned at its year, across its three miles" {
  tab = resume(Highway(54), two_signs, dated: [1939])
  tab.click("Chart")
  expect tab.name_of(css(".pin")) == "Photograph of 1939, miles 5–7"
  (rows, pin) = (tab.bounding_boxes(css(".years")), tab.bounding_box(css(".pin")))
  expect (1930.0 + 60.0 * (pin.x + pin.width / 2.0 - rows[0].x) / rows[0].width).floor() == 1939.0
  expect rows.find_where(row => row.overlaps(pin)) == 4
  expect rows.count(row => row.overlaps(pin)) == 3
}

fn full_chart(number: Int) -> BrowserTab {
  road = Highway(number)
  open_chart(road, road.places())
}

fn career_shown(tab: BrowserTab) -> Text { tab.texts(css(".career :is(li, p)")).join("; ") }

fn marked(tab: BrowserTab) -> List<Text> { tab.texts(css(".career [aria-current=true] strong")) }

fn lines(tab: BrowserTab) -> List<Text> {
  List.filled_by(tab.count(css(".move")), i => tab.name_of(css(".move:nth-child({i + 1})")))
}

// Whether the bars with a dashed frame are just this business's at these miles.
fn frames_others(tab: BrowserTab, name: Str, miles: [Int]) -> Bool {
  listed =
    miles.map(mile => ".same-business [aria-description][aria-label^='{name}, mile {mile},']")
  are_just(tab, ".same-business", listed)
}

test "pressing a place in a career chooses its bar, and leaves the car and her notes alone" {
  tab = full_chart(54)
  saved = tab.stored(:local, "glovebox")
  whole = "Mile 5 1933–1939; Mile 4 1940–1944; Mile 8 1945–1967; 35 years in all"
  tab.click("Mirage Garage, mile 4, 1940–1944")
  expect career_shown(tab) == whole and marked(tab) == ["Mile 4"]
  expect lines(tab) == ["Moved from mile 5 to mile 4", "Moved from mile 4 to mile 8"]
  expect frames_others(tab, "Mirage Garage", [5, 8])

  tab.click("Mile 8 1945–1967")
  wait(4s)
  expect record(tab) == "Mirage Garage, mile 8. Otis Yazzie, 1945–1967. Starved by the interstate."
  expect career_shown(tab) == whole and marked(tab) == ["Mile 8"]
  expect tab.is_checked("Mirage Garage, mile 8, 1945–1967")
  expect lines(tab).size == 2 and frames_others(tab, "Mirage Garage", [5, 4])
  expect mile_in_car(tab) == "Mile 1"

  tab.click("Go to this coat")
  wait(4s)
  expect rubbing(tab) == "MIRAGE GARAGE"
  expect tab.count(css("[data-lot='7'] .studied ~ .coat")) == 2
  expect mile_on_map(tab) == "Mile 8"
  expect saved is not none and tab.stored(:local, "glovebox") == saved
}

test "the family's businesses aren't all one" {
  tab = full_chart(54)
  tab.click("Rainbow Pies, mile 9, 1946–1951, the family's")
  expect career_shown(tab) == "Mile 6 1937–1945; Mile 9 1946–1951; 15 years in all"
  expect lines(tab) == ["Moved from mile 6 to mile 9"] and frames_others(tab, "Rainbow Pies", [6])
  expect tab.count(css(".family [aria-label^='Rainbow Pies']")) == 2
  expect tab.count(css(".bar.family")) == 6
}

test "a business that never moved has no career, though its owner kept one that did" {
  tab = full_chart(54)
  tab.click("Sunrise Grocery, mile 5, 1947–1951")
  expect career_shown(tab) == "Mile 5 1947–1951; Mile 9 1952–1975; 29 years in all"
  expect record(tab).contains("Ida Ortega") and lines(tab) == ["Moved from mile 5 to mile 9"]
  tab.click(css("[aria-label^='Yucca Tires, mile 6']"))
  expect record(tab).contains("Ida Ortega")
    and tab.count(css(".career, .move, .same-business")) == 0
}

test "a place that was kept for one year counts as one" {
  tab = full_chart(7)
  tab.click("Cactus Lounge, mile 3, 1989")
  expect career_shown(tab) == "Mile 8 1985–1988; Mile 3 1989; 5 years in all"
}

test "a career can be followed by keyboard, and a clipped photograph keeps its year and verdict" {
  set_time_limit(60s)
  road = Highway(54)
  tab = resume(road, road.places())
  clip_photograph(tab, road, 1939)
  refusal = try_year(tab, "1950")
  for key in ["tab", "tab"] { tab.press(key) }
  lounge = road.places().find_where(it => it.lot == 3 and road.layer(it).stay.first == 1945)
  for _ in 0..(lounge else panic("no such sign")) { tab.press("right") }

  expect record(tab).starts_with("Wayside Lounge, mile 4.")
  expect career_shown(tab) == "Mile 9 1937–1944; Mile 4 1945–1950; 14 years in all"
  for key in ["tab", "tab", "enter"] { tab.press(key) }

  expect record(tab).starts_with("Wayside Lounge, mile 9.") and tab.is_focused("Mile 9 1937–1944")
  for key in ["tab", "space"] { tab.press(key) }

  expect marked(tab) == ["Mile 4"] and tab.is_focused("Mile 4 1945–1950")
  expect tab.is_visible("No. 2 · Undated") and tab.value("Year of the photograph") == "1950"
  expect tab.texts(css(".clipped .refused")) == [refusal]
  expect mile_in_car(tab) == "Mile 1"
}

test "a career grows as another tab reads its signs, and goes with the highway" {
  set_time_limit(60s)
  tab = open_chart(Highway(54), two_signs)
  tab.click("Mirage Garage, mile 5, 1933–1939")
  expect career_shown(tab) == "Mile 5 1933–1939; 7 years in all, from the signs that you've read"
  expect lines(tab).is_empty() and frames_others(tab, "Mirage Garage", [])

  tab.focus("Mile 5 1933–1939")
  other = resume(Highway(54), Highway(54).places().filter(place => place.lot != 3))
  expect career_shown(tab)
    == "Mile 5 1933–1939; Mile 8 1945–1967; 30 years in all, from the signs that you've read"
  expect tab.is_focused("Mile 5 1933–1939")
  expect lines(tab).is_empty() and frames_others(tab, "Mirage Garage", [8])

  take_highway(other, "43")
  expect tab.count(css(".career, .move, .same-business")) == 0
}

test "on a phone, each place of the longest career can be read and pressed under the chart" {
  set_time_limit(120s)
  tab = full_chart(864)
  tab.resize(360, 640)
  tab.click("Midway Service, mile 1, 1943–1971")
  places = [
    "Mile 2 1933–1936", "Mile 4 1937–1942", "Mile 1 1943–1971",
    "Mile 9 1972–1983", "Mile 10 1984–1987", "Mile 8 1988–1989",
  ]
  expect career_shown(tab) == "{places.join("; ")}; 57 years in all"
  expect [".miles", ".entry", ".career"].all(part => is_in_sight(tab, part, 640))
  for place in places {
    box = tab.bounding_box(place)
    expect box.width >= 80.0 and box.height >= 40.0 and not tab.overflows_horizontally(place)
    tab.click(place)
    expect tab.texts(css(".career [aria-current=true]")) == [place]
    expect ["html", ".leaf"].all(part => not tab.overflows_horizontally(css(part)))
  }
}

test "a career doesn't push the chart or a clipped photograph out of sight" {
  set_time_limit(120s)
  road = Highway(864)
  (width, height) = each((360, 640), (740, 360), (960, 700))
  tab = resume(road, road.places())
  tab.resize(width, height)
  clip_photograph(tab, road, road.shoebox[0].year)
  tab.click("Midway Service, mile 1, 1943–1971")
  for part in [".snapshot", ".miles", ".entry", "#career-place-0 strong"] {
    expect is_in_sight(tab, part, height)
  }
}

fn is_near(a: F64, b: F64) -> Bool { (a - b).abs() <= 1.5 }

test "each line runs from the end of one bar to the start of the next" {
  set_time_limit(120s)
  tab = full_chart(864)
  (width, height) = each((360, 640), (1024, 1366))
  tab.resize(width, height)
  tab.click("Midway Service, mile 9, 1972–1983")
  boxes = [2, 4, 1, 9, 10, 8].map(
    mile => tab.bounding_box(css(".bar:has([aria-label^='Midway Service, mile {mile},'])"))
  )
  (origins, heads) = (tab.bounding_boxes(css(".move")), tab.bounding_boxes(css(".move .head")))
  curves = tab.bounding_boxes(css(".move .curve"))
  expect curves.size == 5
  for i, curve in curves {
    (from, to, head) = (boxes[i], boxes[i + 1], heads[i])
    (start, end) = (from.y + from.height / 2.0, to.y + to.height / 2.0)
    expect is_near(origins[i].x + origins[i].width / 2.0, from.x + from.width)
    expect is_near(curve.y, min(start, end)) and is_near(curve.y + curve.height, max(start, end))
    expect is_near(head.x + head.width, to.x) and is_near(head.y + head.height / 2.0, end)
  }
}
