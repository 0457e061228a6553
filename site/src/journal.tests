import test_tabs { BrowserTab, css }
import ./helpers { read_sign, set_out, take_highway }

with test_tabs

// What the first release would have left in a browser. It has to go on meaning the same.
const first_release = `{"route":999,"notebooks":[`
  + `[1,{"readings":[{"lot":8,"depth":0,"name":"EAGLE MOTEL"}],"has_knocked":false}],`
  + `[501,{"readings":[{"lot":2,"depth":3,"name":"HALF MOON MALTS"}],"has_knocked":false}],`
  + `[999,{"readings":[`
  + `{"lot":3,"depth":0,"name":"OASIS MOTEL"},{"lot":6,"depth":1,"name":"VEGA CAFE"},`
  + `{"lot":1,"depth":1,"name":"VEGA CAFE"},{"lot":8,"depth":0,"name":"WILD ROSE SERVICE"},`
  + `{"lot":5,"depth":2,"name":"BLUE MOON FREEZE"},{"lot":4,"depth":1,"name":"RUBY ANTIQUES"}`
  + `],"has_knocked":true}]]}`

fn come_back() -> BrowserTab {
  tab = set_out()
  tab.store(:local, "glovebox", first_release)
  tab.reload()
  tab
}

fn check_old_notes(tab: BrowserTab) {
  expect tab.texts(css(".dateline")) == [
    "1930–1937 · WILD ROSE SERVICE · mile 9",
    "1938–1945 · VEGA CAFE · mile 2",
    "1946–1951 · VEGA CAFE · mile 7",
    "1952–1968 · OASIS MOTEL · mile 4",
    "1969–1979 · BLUE MOON FREEZE · mile 6",
    "1980–1989 · RUBY ANTIQUES · mile 5",
  ]
  expect tab.has_text(css(".ending"), "February 1957.")
  take_highway(tab, "501")
  expect tab.texts(css(".dateline")) == ["1967–1981 · HALF MOON MALTS · mile 3"]
  take_highway(tab, "1")
  expect tab.texts(css(".dateline")) == ["1953–1967 · EAGLE MOTEL · mile 9"]
}

test "notes that the first release saved still count" { check_old_notes(come_back()) }

test "reading a sign on one highway leaves her notes on the others as they were" {
  set_time_limit(60s)
  tab = come_back()
  take_highway(tab, "54")
  read_sign(tab, 3, "Oldest coat", "mirage lodge")
  expect tab.is_visible("1 of 6 places found")
  take_highway(tab, "999")
  tab.reload()
  check_old_notes(tab)
}
