import test_tabs { css, wait }
import ../helpers {
  clip_photograph, is_in_sight, mile_in_car, progress, relit_year, resume, set_out, try_year,
}
import ../rules/highway { Highway }
import ../rules/sample_notes { index_of }
import ../scene/roofs

with test_tabs

test "the box is hers from the start, and its only figures are the photographs' numbers" {
  tab = set_out()
  tab.click("Shoebox")
  expect tab.is_visible("0 of 10 photographs dated")
  expect tab.texts(css(".shoebox h3")) == List.filled_by(10, index => "No. {index + 1} · Undated")
  expect tab.count(css(".snapshot :is(text, [data-letter])")) == 0
  for nth in 1..=10 {
    snapshot = css(".shoebox li:nth-child({nth}) .snapshot")
    words = tab.texts(snapshot)[0] + tab.name_of(snapshot)
    expect not words.bytes.any(byte => byte.is_digit())
  }
}

test "a snapshot is described in words" {
  tab = set_out()
  tab.click("Shoebox")
  snapshot = ".shoebox li:nth-child({index_of(Highway(54), 1972) + 1}) .snapshot"
  expect tab.texts(css("{snapshot} b")) == ["bakery", "boarded up", "filling station"]
  expect tab.name_of(css(snapshot))
    == "An old snapshot of three buildings. Mission parapet roof on the left: bakery. False front "
      + "roof in the middle: boarded up. Windmill roof on the right: filling station."
}

test "each snapshot has its own roofs, and each building's emblem or its boards" {
  set_time_limit(120s)
  road = Highway(each(54, 637))
  tab = resume(road, [])
  tab.click("Shoebox")
  expect tab.count(css(".subject")) == 3 * road.shoebox.size
  for index, photograph in road.shoebox {
    for i in 0..3 {
      (lot, building) = (photograph.lot + i, road.buildings[photograph.lot + i])
      drawn = ".shoebox li:nth-child({index + 1}) .subject:nth-of-type({i + 1})"
      built_as = building.built_as
      roof = if built_as == :fuel { "rect[width='586']" } else { "[d='{roofs.outline(built_as)}']" }
      expect tab.count(css("{drawn} {roof}")) > 0

      tenant = building.layers.find_where(it => it.stay.first <= photograph.year <= it.stay.last)
      expect (tab.count(css("{drawn} .boards")) > 0) == (tenant is none)
      if tenant is some(depth) {
        painted = "[data-lot='{lot}'] .coat:nth-child({depth + 1})"
        expect tab.attribute(css("{drawn} .emblem path:first-child"), "d")
          == tab.attribute(css("{painted} .emblem path:first-child"), "d")
      } else {
        expect tab.count(css("{drawn} .emblem")) == 0
      }
    }
  }
}

test "only a photograph whose saved date matches it shows its year and miles" {
  road = Highway(54)
  (right, wrong) = (index_of(road, 1939), index_of(road, 1945))
  dates = [(right, 1939), (wrong, 1946), (99, 1951)].map(
    ((index, year)) => "\{\"index\":{index},\"year\":{year}\}"
  )
  tab = set_out()
  tab.store(:local, "glovebox", "\{\"notebooks\":[[54,\{\"dates\":[{dates.join(",")}]\}]]\}")
  tab.click("Shoebox")
  expect tab.is_visible("1 of 10 photographs dated")
  expect tab.texts(css(".shoebox h3")).filter(title => not title.ends_with("Undated"))
    == ["No. {right + 1} · 1939, miles 5–7"]
  expect progress(tab) == ["0 of 34 signs read", "1 of 60 years recovered"]
}

// Highway 637 has the largest box.
test "a photograph and the whole chart are in sight together, and the box keeps her place" {
  set_time_limit(120s)
  road = Highway(637)
  (width, height) = each((360, 640), (740, 360), (1024, 1366), (960, 700))
  tab = resume(road, road.places(), dated: [road.shoebox[0].year])
  tab.resize(width, height)
  clip_photograph(tab, road, road.shoebox[16].year)
  expect try_year(tab, "1930").starts_with("No: ")
  expect [".snapshot", ".clipped form", ".miles"].all(part => is_in_sight(tab, part, height))
  expect ["html", ".leaf", "[role=tablist]"].all(part => not tab.overflows_horizontally(css(part)))

  tab.click(css(".mile:first-child .bar:first-child input"))
  expect [".snapshot", ".miles", ".entry"].all(part => is_in_sight(tab, part, height))

  tab.click("Shoebox")
  expect is_in_sight(tab, "#photograph-16", height)
  expect ["html", ".leaf"].all(part => not tab.overflows_horizontally(css(part)))
  tab.click("Chart")
  tab.click("Put it back")
  expect is_in_sight(tab, "#photograph-16", height) and tab.is_focused("Clip to the chart: No. 17")
}

test "on a phone, going to a coat or relighting brings the road into sight" {
  set_time_limit(60s)
  road = Highway(54)
  tab = resume(road, [road.places()[0]], dated: [1939])
  tab.resize(360, 640)
  for button in ["Go to this coat", "Relight 1939 at mile 6"] {
    clip_photograph(tab, road, 1939)
    tab.click(css(".bar input"))
    tab.click(button)
    wait(2s)
    expect tab.bounding_box(css(".windshield")).y >= -1.0
    expect tab.texts(css(".clipped h3")) == ["No. 2 · 1939, miles 5–7"]
  }
}

test "a photograph can be compared, dated and relit with the keyboard alone" {
  set_time_limit(60s)
  road = Highway(54)
  tab = resume(road, road.places().filter(place => place.lot is 4 | 6))
  tab.press_in("Family", "end")
  for key in ["tab", "tab", "tab", "enter", "tab", "tab"] { tab.press(key) }

  expect tab.is_focused("Year of the photograph")
  for key in ["1", "9", "3", "left", "right", "9", "tab", "tab", "right"] { tab.press(key) }

  expect tab.has_text(css(".entry"), "Skyview Pies") and mile_in_car(tab) == "Mile 1"
  tab.press("z")
  expect tab.is_visible("Back to the car")
  for key in ["shift+tab", "enter"] { tab.press(key) }

  expect tab.is_visible("No. 2 · 1939, miles 5–7") and tab.is_focused(css(".clipped"))
  for key in ["tab", "tab", "enter"] { tab.press(key) }

  expect relit_year(tab) == "1939"
}

test "nothing that she presses with a photograph in hand makes the page fail" {
  set_time_limit(120s)
  road = Highway(54)
  tab = resume(road, road.places()[..20], dated: [1939])
  clip_photograph(tab, road, 1968)
  tab.run_random_steps(40)
}
