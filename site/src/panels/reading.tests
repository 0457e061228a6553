import test_tabs { BrowserTab, css, wait }
import ../helpers { guess, mile_on_map, rubbing, set_out, shows_whole, stop_at, verdict }

with test_tabs

test "she zooms in, and reads older names beneath newer ones" {
  tab = set_out()
  stop_at(tab, 3)
  expect tab.texts(css(".coats button")) == ["Top coat", "1 down", "Oldest coat"]
  expect rubbing(tab) == "V_GA _UR__S" and tab.is_visible("The emblem of a curio shop")
  expect tab.count(css(".peeled")) == 0

  tab.click("Oldest coat")
  expect rubbing(tab) == "M__AG_ L__G_" and tab.is_visible("The emblem of a motel")
  expect tab.count(css("[data-lot='2'] .peeled")) == 2
  expect tab.count(css("[data-lot='2'] .studied:first-child")) == 1

  tab.click("Back to the car")
  wait(2s)
  expect tab.count(css(".peeled")) == 0 and tab.is_visible("Stop and look")
}

test "driving off starts the next wall at its top coat" {
  tab = set_out()
  stop_at(tab, 3)
  tab.click("Oldest coat")
  stop_at(tab, 1)
  expect rubbing(tab) == "SAG_ MA_KE_"
}

test "the picture's own zoom button stops her too" {
  tab = set_out()
  tab.click("Zoom in")
  wait(2s)
  expect rubbing(tab) == "SAG_ MA_KE_"
}

test "a zoom that's called off halfway leaves her in the car" {
  tab = set_out()
  tab.set_frame_rate(10)
  tab.click("Stop and look")
  wait(300ms)
  tab.click("Mile 2")
  expect tab.is_visible("Stop and look")
  wait(1s)
  expect tab.is_visible("Stop and look") and tab.is_disabled("Zoom out")
}

test "a wall of five coats doesn't push the picture up" {
  tab = set_out()
  tab.store(:local, "glovebox", `{"route": 3}`)
  tab.resize(1280, 800)
  wait(1s)
  before = tab.bounding_box(css(".windshield"))
  stop_at(tab, 1)
  expect tab.count(css(".coats button")) == 5 and tab.bounding_box(css(".windshield")) == before
}

test "a tablet that's held upright shows both ends of the sign" {
  tab = set_out()
  tab.resize(1024, 1366)
  stop_at(tab, 1)
  expect shows_whole(tab)
}

test "in a window of any shape, she sees the whole sign" {
  set_time_limit(120s)
  width = each(320, 740, 959, 960, 1280, 1920, 3840)
  tab = set_out()
  stop_at(tab, 3)
  tab.click("Oldest coat")
  for height in [360, 600, 959, 961, 1366, 2160] {
    tab.resize(width, height)
    tab.press("z")
    wait(2s)
    expect shows_whole(tab)
  }
}

// Zooms in twice over on this point of the picture.
fn zoom_in_at(tab: BrowserTab, x: F64, y: F64) {
  for _ in 0..2 {
    tab.point_at(css(".windshield"), x, y)
    tab.double_click(css(".windshield"))
  }

  wait(5s)
}

test "zooming in on the next wall along reads that wall" {
  tab = set_out()
  tab.resize(1920, 900)
  zoom_in_at(tab, 1440.0, 380.0)
  guess(tab, "skyview rocks")
  expect verdict(tab).starts_with("Carla Haddad")
}

test "wherever she zooms in, the dashboard is about the sign that's nearest the middle" {
  set_time_limit(120s)
  tab = set_out()
  tab.resize(1920, 640)
  mile = each(1, 5, 10)
  for x in [20.0, 290.0, 600.0, 1000.0, 1180.0] {
    tab.click("Mile {mile}")
    wait(5s)
    zoom_in_at(tab, x, 210.0)
    middle = tab.bounding_box(css(".windshield")).width / 2.0
    offsets = tab.bounding_boxes(css(".wall")).map(box => (box.x + box.width / 2.0 - middle).abs())
    nearest =
      offsets.find_where(offset => offsets.all(other => offset <= other)) else panic("no wall")
    expect tab.count(css("[data-lot='{nearest}'] .studied")) == 1
    expect mile_on_map(tab) == "Mile {nearest + 1}"
  }
}
