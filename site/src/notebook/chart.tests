import test_tabs { BrowserTab, css, wait }
import ../helpers { read_sign, resume, rubbing, set_out, take_highway }
import ../rules/highway { Highway }

with test_tabs

const two_signs: List<Place> = [Place { lot: 4, depth: 0 }, Place { lot: 6, depth: 1 }]

fn open_chart(road: Highway, signs: [Place]) -> BrowserTab {
  tab = resume(road, signs)
  tab.click("Chart")
  tab
}

fn record(tab: BrowserTab) -> Text { tab.texts(css(".entry p")).join("") }

test "the chart starts with ten empty rows, and gains a bar as she reads a sign" {
  tab = set_out()
  tab.click("Chart")
  expect tab.texts(css(".mile b")) == List.filled_by(10, lot => "{lot + 1}")
  expect tab.texts(css(".decades span")) == ["1930", "1940", "1950", "1960", "1970", "1980"]
  expect tab.count(css(".years > *")) == 0
  read_sign(tab, 3, "Top coat", "vega curios")
  expect tab.count(css(".years > *")) == 1
  expect tab.name_of(css(".mile:nth-child(3) input")) == "Vega Curios, mile 3, 1985–1989"
  expect tab.attribute(css(".bar path:first-child"), "d")
    == tab.attribute(css(".studied .emblem path:first-child"), "d")
}

// Both businesses had a sign at mile 4 too.
test "a bar gives its record, and takes her to its coat, even from a relit night" {
  tab = resume(Highway(54), two_signs, dated: [1939])
  tab.click("Relight the strip")
  tab.click("Chart")
  expect tab.count(css(".bar")) == 2 and tab.count(css(".mile:nth-child(4) .bar, .bar.family")) == 0
  tab.click(css(".mile:nth-child(7) input"))
  expect record(tab) == "Oasis Diner, mile 7. Edna Gentry, 1939–1971. Starved by the interstate."
  tab.click(css(".mile:nth-child(5) input"))
  expect record(tab) == "Mirage Garage, mile 5. Otis Yazzie, 1933–1939. Moved to mile 4."

  tab.click("Go to this coat")
  wait(4s)
  expect rubbing(tab) == "MIRAGE GARAGE"
  expect tab.count(css("[data-lot='4'] .studied:first-child")) == 1
  expect tab.attribute(css("[aria-current=location]"), "aria-label") == "Mile 5"
}

test "each bar lies over its own years on its own row, and the family's are marked" {
  set_time_limit(60s)
  road = Highway(each(3, 54))
  tab = open_chart(road, road.places())
  (rows, boxes) = (tab.bounding_boxes(css(".years")), tab.bounding_boxes(css(".bar")))
  expect boxes.size == road.places().size and tab.count(css(".bar.family")) == 6
  for i, place in road.places() {
    (stay, row, bar) = (road.layer(place).stay, rows[place.lot], boxes[i])
    expect (1930.0 + 60.0 * (bar.x - row.x) / row.width).round() == F64(stay.first)
    expect (60.0 * bar.width / row.width).round() == F64(stay.last - stay.first + 1)
    expect row.y <= bar.y and bar.y + bar.height <= row.y + row.height
    expect tab.count(css(".mile:nth-child({place.lot + 1}) .family:nth-child({place.depth + 1})"))
      == if stay.owner.contains(road.family.surname) { 1 } else { 0 }
  }
}

test "the arrows go through the bars without driving, and the next stop for Tab is the way there" {
  tab = open_chart(Highway(54), two_signs)
  tab.press_in(css(".mile:nth-child(5) input"), "right")
  expect record(tab).starts_with("Oasis Diner") and tab.texts(css(".wheel h2")) == ["Mile 1"]
  tab.press("up")
  tab.press("tab")
  tab.press("enter")
  wait(4s)
  expect rubbing(tab) == "MIRAGE GARAGE"
}

test "a bar stays chosen while she turns the pages, but not on another highway" {
  tab = open_chart(Highway(54), two_signs)
  tab.click(css(".mile:nth-child(5) input"))
  for page in ["Directory", "Chart"] { tab.click(page) }

  expect record(tab).starts_with("Mirage Garage")
  take_highway(set_out(), "43")
  expect tab.count(css(".bar")) == 0 and not tab.is_visible("Go to this coat")
}

test "a dated photograph is marked at its year, across its three miles" {
  tab = resume(Highway(54), two_signs, dated: [1939])
  tab.click("Chart")
  expect tab.name_of(css(".mark")) == "Photograph of 1939, miles 5–7"
  (rows, mark) = (tab.bounding_boxes(css(".years")), tab.bounding_box(css(".mark")))
  expect (1930.0 + 60.0 * (mark.x + mark.width / 2.0 - rows[0].x) / rows[0].width).floor() == 1939.0
  expect rows.find_where(row => row.overlaps(mark)) == 4
  expect rows.count(row => row.overlaps(mark)) == 3
}
