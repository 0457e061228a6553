import test_tabs { BrowserTab, css }
import ./helpers { progress, read_sign, resume, set_out, take_highway }
import ./rules/highway { Highway }
import ./rules/sample_notes { family_signs }

with test_tabs

// What the first release would have left in a browser. It has to go on meaning the same.
const first_release = `{"route":999,"notebooks":[`
  + `[1,{"readings":[{"lot":8,"depth":0,"name":"EAGLE MOTEL"}],"has_knocked":false}],`
  + `[501,{"readings":[{"lot":2,"depth":3,"name":"HALF MOON MALTS"}],"has_knocked":false}],`
  + `[999,{"readings":[`
  + `{"lot":3,"depth":0,"name":"OASIS MOTEL"},{"lot":6,"depth":1,"name":"VEGA CAFE"},`
  + `{"lot":1,"depth":1,"name":"VEGA CAFE"},{"lot":8,"depth":0,"name":"WILD ROSE SERVICE"},`
  + `{"lot":5,"depth":2,"name":"BLUE MOON FREEZE"},{"lot":4,"depth":1,"name":"RUBY ANTIQUES"}`
  + `],"has_knocked":true}]]}`

const before_the_shoebox = `{"route":54,"notebooks":[[54,{"readings":[`
  + `{"lot":2,"depth":0,"name":"MIRAGE LODGE"},{"lot":8,"depth":1,"name":"RAINBOW PIES"},`
  + `{"lot":5,"depth":1,"name":"RAINBOW PIES"},{"lot":6,"depth":0,"name":"STAR MARKET"},`
  + `{"lot":9,"depth":2,"name":"ROYAL TIRES"},{"lot":1,"depth":2,"name":"SKYVIEW ROCKS"}`
  + `],"has_knocked":true}]]}`

fn come_back() -> BrowserTab {
  tab = set_out()
  tab.store(:local, "glovebox", first_release)
  tab.reload()
  tab
}

fn check_old_notes(tab: BrowserTab) {
  expect tab.texts(css(".dateline")) == [
    "1930–1937 · WILD ROSE SERVICE · mile 9",
    "1938–1945 · VEGA CAFE · mile 2",
    "1946–1951 · VEGA CAFE · mile 7",
    "1952–1968 · OASIS MOTEL · mile 4",
    "1969–1979 · BLUE MOON FREEZE · mile 6",
    "1980–1989 · RUBY ANTIQUES · mile 5",
  ]
  expect tab.has_text(css(".ending"), "February 1957.")
  take_highway(tab, "501")
  expect tab.texts(css(".dateline")) == ["1967–1981 · HALF MOON MALTS · mile 3"]
  take_highway(tab, "1")
  expect tab.texts(css(".dateline")) == ["1953–1967 · EAGLE MOTEL · mile 9"]
}

test "notes that the first release saved still count" { check_old_notes(come_back()) }

test "notes from before the shoebox give all sixty years and six bars, and date nothing" {
  tab = set_out()
  tab.store(:local, "glovebox", before_the_shoebox)
  tab.reload()
  expect tab.count(css(".dateline")) == 6 and tab.has_text(css(".ending"), "February 1957.")
  expect progress(tab) == ["6 of 34 signs read", "60 of 60 years recovered"]
  tab.click("Chart")
  expect tab.count(css(".bar")) == 6 and tab.count(css(".bar.family")) == 6
  tab.click("Shoebox")
  expect tab.is_visible("0 of 10 photographs dated")
}

test "reading a sign on one highway leaves her notes on the others as they were" {
  set_time_limit(60s)
  tab = come_back()
  take_highway(tab, "54")
  read_sign(tab, 3, "Oldest coat", "mirage lodge")
  expect tab.is_visible("1 of 6 places found")
  take_highway(tab, "999")
  tab.reload()
  check_old_notes(tab)
}

type Midway = guessing_wrong | at_the_door
type Elsewhere = reads_that_sign | leaves_and_returns | goes_to_a_finished_highway

test "once another tab has overtaken a guess or a visit, nothing of it is left" {
  set_time_limit(120s)
  highway = Highway(54)
  (midway, elsewhere) = each(
    (Midway.guessing_wrong, Elsewhere.reads_that_sign),
    (Midway.guessing_wrong, Elsewhere.goes_to_a_finished_highway),
    (Midway.at_the_door, Elsewhere.leaves_and_returns),
    (Midway.at_the_door, Elsewhere.goes_to_a_finished_highway),
  )
  tab = resume(highway, family_signs(highway))
  match midway {
    :guessing_wrong => read_sign(tab, 3, "Top coat", "sage market")
    :at_the_door => tab.click("Knock on the door")
  }

  leftovers = css("dialog, .clash, .wrong")
  expect tab.count(leftovers) > 0
  match elsewhere {
    :reads_that_sign => read_sign(set_out(), 3, "Top coat", "vega curios")
    :leaves_and_returns => {
      other = set_out()
      for number in ["7", "54"] { take_highway(other, number) }
    }
    :goes_to_a_finished_highway => tab.store(:local, "glovebox", first_release)
  }

  expect tab.count(leftovers) == 0
}
