import test_tabs { BrowserTab, css }
import ./helpers {
  clip_photograph, mile_in_car, mile_on_map, progress, read_sign, relit_year, resume, set_out,
  take_highway, try_year, verdict,
}
import ./rules/highway { Highway }
import ./rules/sample_notes { two_signs }

with test_tabs

fn shield(tab: BrowserTab) -> Text? { tab.attribute(css(".shield"), "aria-label") }

test "each highway has its own notes" {
  tab = set_out()
  read_sign(tab, 3, "Oldest coat", "mirage lodge")
  tab.click("Relight 1960")
  take_highway(tab, "7")
  expect shield(tab) == "Highway 7" and tab.is_visible("Whose motel was it?")
  expect tab.is_disabled("West") and tab.count(css(".route .read")) == 0
  tab.reload()
  expect shield(tab) == "Highway 7"
  take_highway(tab, "54")
  expect tab.is_visible("The Haddad family")
}

test "a number that's no highway goes nowhere" {
  tab = set_out()
  tab.click("Another highway")
  for typed in ["", "0", "1000", "sixty"] {
    tab.type("Highway number, from 1 to 999", "12")
    tab.type("Highway number, from 1 to 999", typed)
    expect tab.is_disabled("Drive there")
  }

  tab.click("Stay here")
  expect shield(tab) == "Highway 54"
  tab.click("Another highway")
  tab.click("Surprise me")
  expect shield(tab) != "Highway 54"
}

test "a tab that's deep in a wall follows another tab to a highway with fewer coats" {
  (reader, driver) = (set_out(), set_out())
  read_sign(reader, 4, "Oldest coat", "no such place")
  take_highway(driver, "8")
  expect shield(reader) == "Highway 8" and not reader.screen().contains("NO SUCH PLACE")
  expect reader.count(css(".coats [aria-pressed=true]")) == 1
}

test "a chosen bar and a clipped photograph are forgotten only once she has left their highway" {
  set_time_limit(60s)
  (is_elsewhere, leaves) = (each(false, true), each(false, true))
  tab = resume(Highway(54), two_signs)
  clip_photograph(tab, Highway(54), 1939)
  _ = try_year(tab, "1950")
  tab.click("Mirage Garage, mile 5, 1933–1939")
  driver = if is_elsewhere { set_out() } else { tab }
  if leaves { take_highway(driver, "43") }
  take_highway(driver, "54")
  for part in [".clipped .refused", ".ruler", ".bar :checked", ".career"] {
    expect tab.count(css(part)) == if leaves { 0 } else { 1 }
  }
}

test "only the tab that takes a highway starts at its first mile by day, even on the same highway" {
  set_time_limit(60s)
  road = Highway(54)
  tabs = [resume(road, [road.place_of(:motel)]), set_out()]
  for tab in tabs {
    for label in ["Relight the strip", "Zoom in"] { tab.click(label) }
  }

  (driver, passenger) = (tabs[0], tabs[1])
  take_highway(driver, each("7", "54"))
  expect mile_in_car(driver) == "Mile 1" and driver.is_disabled("Zoom out")
  expect mile_on_map(passenger) == "Mile 3" and relit_year(passenger) == "1960"
  expect not passenger.is_disabled("Zoom out")
}

test "the verdict on her last guess is still there when she comes back to that sign's highway" {
  set_time_limit(60s)
  (reader, driver) = (set_out(), set_out())
  read_sign(reader, 3, "Oldest coat", "sunset lodge")
  refusal = verdict(reader)
  take_highway(driver, "7")
  reader.click("Oldest coat")
  expect verdict(reader).starts_with("Each pair of bolt holes")
  take_highway(driver, "54")
  reader.click("Oldest coat")
  expect verdict(reader) == refusal and reader.value("Name on the sign") == ""
}

test "notes that can't be read are set aside as they were, and she starts afresh" {
  damaged = `{"route": 5000, "notebooks": 3}`
  tab = set_out()
  tab.store(:local, "glovebox", damaged)
  tab.reload()
  expect shield(tab) == "Highway 54" and tab.is_visible("Whose motel was it?")
  read_sign(tab, 1, "Top coat", "sage market")
  tab.reload()
  expect progress(tab)[0] == "1 of 34 signs read"
  expect tab.stored(:local, "glovebox.unread") == damaged
}
