import test_tabs { css }
import ../helpers { index_of, resume, set_out }
import ../rules/highway { Highway }
import ../scene/roofs

with test_tabs

test "the box is hers from the start, and its only figures are the photographs' numbers" {
  tab = set_out()
  tab.click("Shoebox")
  expect tab.is_visible("0 of 10 photographs dated")
  expect tab.texts(css(".shoebox h3")) == List.filled_by(10, index => "No. {index + 1} · Undated")
  expect tab.count(css(".snapshot :is(text, [data-letter])")) == 0
  for nth in 1..=10 {
    snapshot = css(".shoebox li:nth-child({nth}) .snapshot")
    words = tab.texts(snapshot)[0] + tab.name_of(snapshot)
    expect not words.bytes.any(byte => byte.is_digit())
  }
}

test "a snapshot is described in words" {
  tab = set_out()
  tab.click("Shoebox")
  snapshot = ".shoebox li:nth-child({index_of(Highway(54), 1972) + 1}) .snapshot"
  expect tab.texts(css("{snapshot} b")) == ["bakery", "boarded up", "filling station"]
  expect tab.name_of(css(snapshot))
    == "An old snapshot of three buildings. Mission parapet roof on the left: bakery. False front "
      + "roof in the middle: boarded up. Windmill roof on the right: filling station."
}

test "each snapshot has its own roofs, and each building's emblem or its boards" {
  set_time_limit(120s)
  road = Highway(each(54, 637))
  tab = resume(road, [])
  tab.click("Shoebox")
  expect tab.count(css(".subject")) == 3 * road.shoebox.size
  for index, photograph in road.shoebox {
    for i in 0..3 {
      (lot, building) = (photograph.lot + i, road.buildings[photograph.lot + i])
      drawn = ".shoebox li:nth-child({index + 1}) .subject:nth-of-type({i + 1})"
      built_as = building.built_as
      roof = if built_as == :fuel { "rect[width='586']" } else { "[d='{roofs.outline(built_as)}']" }
      expect tab.count(css("{drawn} {roof}")) > 0

      tenant = building.layers.find_where(it => it.stay.first <= photograph.year <= it.stay.last)
      expect (tab.count(css("{drawn} .boards")) > 0) == (tenant is none)
      if tenant is some(depth) {
        painted = "[data-lot='{lot}'] .coat:nth-child({depth + 1})"
        expect tab.attribute(css("{drawn} .emblem path:first-child"), "d")
          == tab.attribute(css("{painted} .emblem path:first-child"), "d")
      } else {
        expect tab.count(css("{drawn} .emblem")) == 0
      }
    }
  }
}

test "only a photograph whose saved date matches it shows its year and miles" {
  road = Highway(54)
  (right, wrong) = (index_of(road, 1939), index_of(road, 1945))
  dates = [(right, 1939), (wrong, 1946), (99, 1951)].map(
    ((index, year)) => "\{\"index\":{index},\"year\":{year}\}"
  )
  tab = set_out()
  tab.store(:local, "glovebox", "\{\"notebooks\":[[54,\{\"dates\":[{dates.join(",")}]\}]]\}")
  tab.click("Shoebox")
  expect tab.is_visible("1 of 10 photographs dated")
  expect tab.texts(css(".shoebox h3")).filter(title => not title.ends_with("Undated"))
    == ["No. {right + 1} · 1939, miles 5–7"]
  expect tab.texts(css(".progress p span")) == ["0 of 34 signs read", "1 of 60 years recovered"]
}
