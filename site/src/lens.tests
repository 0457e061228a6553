// Every way of zooming is tested here, whichever file carries it out.
import test_tabs { BoundingBox, BrowserTab, css, open_blank_tab, wait }
import ./helpers {
  chosen_coat, guess, mile_in_car, mile_on_map, relit_year, resume, rubbing, set_out, shows_whole,
  stop_at, verdict,
}
import ./rules/highway { Highway }

with test_tabs

fn pull_up_at(tab: BrowserTab, at: Int) {
  tab.click("Mile {at}")
  wait(5s)
}

fn double_click_at(tab: BrowserTab, x: F64, y: F64) {
  tab.point_at(css(".windshield"), x, y)
  tab.double_click(css(".windshield"))
}

fn double_tap_at(tab: BrowserTab, x: F64, y: F64) {
  for _ in 0..2 {
    tab.finger_down(css(".windshield"), x, y)
    tab.finger_up()
  }
}

fn phone_on_its_side() -> BrowserTab {
  tab = open_blank_tab()
  tab.add_touch_screen()
  tab.resize(740, 360)
  tab.visit("/")
  tab.set_frame_rate(2)
  tab
}

test "the picture's own zoom button stops her too" {
  tab = set_out()
  tab.click("Zoom in")
  wait(2s)
  expect rubbing(tab) == "SAG_ MA_KE_"
}

test "a zoom that's called off halfway leaves her in the car" {
  tab = set_out()
  tab.set_frame_rate(10)
  tab.click("Stop and look")
  wait(300ms)
  tab.click("Mile 2")
  expect tab.is_visible("Stop and look")
  wait(1s)
  expect tab.is_visible("Stop and look") and tab.is_disabled("Zoom out")
}

test "one double click on a neighbor's sign stops her at that wall" {
  set_time_limit(60s)
  tab = set_out()
  tab.resize(1366, 650)
  pull_up_at(tab, 5)
  double_click_at(tab, 900.0, 220.0)
  wait(5s)
  expect mile_on_map(tab) == "Mile 6" and shows_whole(tab) and rubbing(tab) == "_ED ME__ D_NU_S"
  guess(tab, "RED MESA DONUTS")
  expect rubbing(tab) == "RED MESA DONUTS" and verdict(tab).contains("1972–1976")
}

test "so does one double tap, on a neighbor's sign or on her own" {
  set_time_limit(60s)
  (at, letters) = each((4, "R_D __C_ _I_TS"), (5, "RAI__O_ _O___"))
  tab = phone_on_its_side()
  pull_up_at(tab, 5)
  sign = tab.bounding_box(css("[data-lot='{at - 1}'] .wall"))
  double_tap_at(tab, sign.x + sign.width / 2.0, sign.y + sign.height / 2.0)
  wait(5s)
  expect mile_on_map(tab) == "Mile {at}" and shows_whole(tab) and rubbing(tab) == letters
}

// The part of this lot's sign that's in the picture, less a pixel all round.
fn part_in_sight(tab: BrowserTab, lot: Int) -> BoundingBox? {
  sign = tab.bounding_box(css("[data-lot='{lot}'] .coat:first-child .ground"))
  frame = tab.bounding_box(css(".windshield"))
  left = max(sign.x, frame.x) + 1.0
  right = min(sign.x + sign.width, frame.x + frame.width) - 1.0
  if right <= left { return none }
  BoundingBox { x: left, y: sign.y - frame.y + 1.0, width: right - left, height: sign.height - 2.0 }
}

fn is_reading_wall(tab: BrowserTab, lot: Int) -> Bool {
  tab.count(css("[data-lot='{lot}'] .studied")) == 1 and mile_on_map(tab) == "Mile {lot + 1}"
}

fn is_reading_top_coat(tab: BrowserTab, lot: Int) -> Bool {
  is_reading_wall(tab, lot)
    and chosen_coat(tab) == "Top coat"
    and shows_whole(tab, "[data-lot='{lot}'] .studied .ground")
}

test "in any window, each end of each sign in sight stops her at that sign's wall" {
  set_time_limit(120s)
  (width, height, at, signs) =
    each((360, 740, 5, 1), (740, 360, 10, 2), (1366, 650, 1, 2), (2560, 700, 5, 5))
  tab = set_out()
  tab.resize(width, height)
  pull_up_at(tab, at)
  in_sight = List.filled_by(10, lot => (lot, part_in_sight(tab, lot)))
  expect in_sight.count(((_, part)) => part is not none) == signs
  for (lot, part) in in_sight {
    sign = part else continue
    double_click_at(tab, sign.x, sign.y)
    wait(5s)
    expect is_reading_top_coat(tab, lot)
    pull_up_at(tab, at)

    double_tap_at(tab, sign.x + sign.width, sign.y + sign.height)
    wait(5s)
    expect is_reading_top_coat(tab, lot)
    pull_up_at(tab, at)
  }
}

type Doing = passing | backing_away | peering_by_hand

test "whatever the car and the picture are doing, she gets the wall that she double-clicks" {
  set_time_limit(120s)
  (doing, lot) = each(
    (Doing.passing, 3),
    (Doing.passing, 4),
    (Doing.backing_away, 4),
    (Doing.peering_by_hand, 5),
  )
  tab = set_out()
  tab.resize(1920, 640)
  tab.set_frame_rate(10)
  tab.click("Mile 5")
  wait(if doing == :passing { 600ms } else { 5s })
  if doing == :backing_away {
    tab.press("z")
    wait(1s)
    tab.press("escape")
    wait(300ms)
  } else if doing == :peering_by_hand {
    tab.click("Zoom in")
    tab.click("Oldest coat")
  }

  sign = part_in_sight(tab, lot) else panic("that sign is out of sight")
  double_click_at(tab, sign.x, sign.y + sign.height / 2.0)
  wait(5s)
  expect is_reading_top_coat(tab, lot)
}

test "a slow double click gets the wall under its first half, though that has slid away" {
  set_time_limit(60s)
  tab = set_out()
  tab.resize(1920, 640)
  tab.set_frame_rate(10)
  tab.click("Mile 5")
  wait(500ms)
  sign = part_in_sight(tab, 3) else panic("that sign is out of sight")
  for _ in 0..2 {
    tab.point_at(css(".windshield"), sign.x + sign.width, sign.y)
    tab.pointer_down()
    tab.pointer_up()
    wait(450ms)
  }

  wait(5s)
  expect is_reading_top_coat(tab, 3)
}

test "a double click only zooms in at night, on the sky, or on the sign that she's reading" {
  set_time_limit(120s)
  (key, x, y) = each(("r", 880.0, 290.0), ("escape", 900.0, 40.0), ("z", 700.0, 200.0))
  road = Highway(54)
  tab = resume(road, [road.place_of(:motel)])
  tab.resize(1366, 650)
  pull_up_at(tab, 3)
  tab.press(key)
  wait(2s)
  before = tab.bounding_box(css("[data-lot='2']"))
  double_click_at(tab, x, y)
  wait(5s)
  expect mile_on_map(tab) == "Mile 3"
    and tab.bounding_box(css("[data-lot='2']")).width > 1.5 * before.width
}

test "single clicks, short drags and the zoom button don't choose the wall that's under them" {
  set_time_limit(60s)
  tab = phone_on_its_side()
  pull_up_at(tab, 5)
  tab.point_at(css(".windshield"), 600.0, 110.0)
  tab.pointer_down()
  tab.pointer_up()
  wait(1s)
  for _ in 0..2 {
    tab.finger_down(css(".windshield"), 600.0, 110.0)
    tab.finger_move(css(".windshield"), 580.0, 110.0)
    tab.finger_up()
  }

  wait(1s)
  expect mile_in_car(tab) == "Mile 5"

  // The first click brings mile 6's wall under the button.
  tab.resize(959, 360)
  tab.click("Zoom in")
  wait(1s)
  tab.double_click("Zoom in")
  wait(5s)
  expect mile_on_map(tab) == "Mile 5"
}

test "two double clicks on the next wall along read that wall" {
  tab = set_out()
  tab.resize(1920, 900)
  for _ in 0..2 { double_click_at(tab, 1440.0, 380.0) }

  wait(5s)
  guess(tab, "skyview rocks")
  expect verdict(tab).starts_with("Carla Haddad")
}

// In a window of 1920 by 640, these points across the picture fall on walls and between them.
const along_the_strip: List<F64> = [20.0, 290.0, 600.0, 1000.0, 1180.0]

fn lot_nearest_the_middle(tab: BrowserTab) -> Size {
  middle = tab.bounding_box(css(".windshield")).width / 2.0
  offsets = tab.bounding_boxes(css(".wall")).map(box => (box.x + box.width / 2.0 - middle).abs())
  offsets.find_where(offset => offsets.all(other => offset <= other)) else panic("no wall")
}

test "wherever two double clicks fall, the wall that she's reading ends up nearest the middle" {
  set_time_limit(120s)
  tab = set_out()
  tab.resize(1920, 640)
  mile = each(1, 5, 10)
  for x in along_the_strip {
    pull_up_at(tab, mile)
    for _ in 0..2 { double_click_at(tab, x, 210.0) }

    wait(5s)
    expect is_reading_wall(tab, lot_nearest_the_middle(tab))
  }
}

// Two fingers spread up and down from this point. Unlike a double click, that chooses no wall.
fn pinch_open_at(tab: BrowserTab, x: F64, y: F64) {
  picture = css(".windshield")
  tab.finger_down(picture, x, y - 20.0, finger: 1)
  tab.finger_down(picture, x, y + 20.0, finger: 2)
  tab.finger_move(picture, x, y - 80.0, finger: 1)
  tab.finger_move(picture, x, y + 80.0, finger: 2)
  for finger in 1..=2 { tab.finger_up(finger: finger) }
}

test "after a zoom by hand, she's at the wall that it left nearest the middle" {
  set_time_limit(120s)
  tab = set_out()
  tab.resize(1920, 640)
  (mile, reached) = each((1, [1, 1, 1, 1, 2]), (5, [4, 4, 5, 5, 6]), (10, [9, 9, 10, 10, 10]))
  for i, x in along_the_strip {
    pull_up_at(tab, mile)
    pinch_open_at(tab, x, 210.0)
    nearest = lot_nearest_the_middle(tab)
    wait(5s)
    expect nearest + 1 == reached[i] and is_reading_wall(tab, nearest)
  }
}

test "dragging the picture over to the next wall stops her there" {
  set_time_limit(60s)
  tab = set_out()
  tab.resize(1920, 640)
  pull_up_at(tab, 5)
  tab.click("Zoom in")
  tab.point_at(css(".windshield"), 1200.0, 60.0)
  tab.pointer_down()
  tab.point_at(css(".windshield"), 500.0, 60.0)
  tab.pointer_up()
  wait(5s)
  expect mile_on_map(tab) == "Mile 6" and shows_whole(tab) and rubbing(tab) == "_ED ME__ D_NU_S"
}

// She has relit 1960 at the motel, and zoomed in by hand.
fn peer_at_night() -> BrowserTab {
  road = Highway(54)
  tab = resume(road, [road.place_of(:motel)])
  tab.click("Relight the strip")
  wait(5s)
  tab.click("Zoom in")
  wait(2s)
  tab
}

test "going back to today keeps a zoom that she set by hand, and leaves her reading that wall" {
  tab = peer_at_night()
  picture = css("[aria-label='Old Highway 54']")
  before = tab.bounding_box(picture)
  expect before.width == 2.0 * tab.bounding_box(css(".windshield")).width
  tab.click("Back to today")
  wait(2s)
  expect relit_year(tab) == "" and rubbing(tab) == "V_GA _UR__S"
  expect tab.bounding_box(picture) == before
}

test "from a zoom at night, Escape takes her to the car, and Z to the whole sign" {
  tab = peer_at_night()
  key = each("escape", "z")
  tab.press(key)
  wait(2s)
  if key == "escape" {
    expect mile_in_car(tab) == "Mile 3" and tab.is_visible("Stop and look")
  } else {
    expect rubbing(tab) == "V_GA _UR__S" and shows_whole(tab)
  }
}

test "a tablet that's held upright shows both ends of the sign" {
  tab = set_out()
  tab.resize(1024, 1366)
  stop_at(tab, 1)
  expect shows_whole(tab)
}

test "in a window of any shape, she sees the whole sign" {
  set_time_limit(120s)
  width = each(320, 740, 959, 960, 1280, 1920, 3840)
  tab = set_out()
  stop_at(tab, 3)
  tab.click("Oldest coat")
  for height in [360, 600, 959, 961, 1366, 2160] {
    tab.resize(width, height)
    tab.press("z")
    wait(2s)
    expect shows_whole(tab)
  }
}

test "the sign stays whole when she turns the phone upright, with her coat and her guess" {
  set_time_limit(60s)
  tab = phone_on_its_side()
  stop_at(tab, 3)
  tab.click("Oldest coat")
  tab.type("Name on the sign", "mir")
  tab.resize(360, 740)
  wait(1s)
  expect shows_whole(tab) and tab.bounding_box(css(".studied .ground")).y >= 0.0
  expect rubbing(tab) == "M__AG_ L__G_" and tab.value("Name on the sign") == "mir"
}

test "she arrives at the family's place with its sign whole, though she had zoomed in on another" {
  set_time_limit(60s)
  road = Highway(54)
  tab = resume(road, [road.place_of(:motel)])
  tab.resize(1920, 900)
  tab.click("Relight the strip")
  pull_up_at(tab, 6)
  double_click_at(tab, 200.0, 380.0)
  tab.click("Drive to the family's Mirage Lodge")
  wait(5s)
  expect mile_on_map(tab) == "Mile 3" and relit_year(tab) == "1960"
  expect shows_whole(tab, "[data-lit='2'] .name")
}

fn is_in_window(tab: BrowserTab, height: Int) -> Bool {
  sign = tab.bounding_box(css(".studied .ground"))
  0.0 <= sign.y and sign.y + sign.height <= F64(height)
}

test "however she came to a sign, it stays whole and large through every change of shape" {
  set_time_limit(120s)
  road = Highway(54)
  tab = resume(road, [road.place_of(:motel)])
  tab.resize(1920, 640)
  pull_up_at(tab, 4)
  match each("stop and look", "double click", "chart", "still gliding") {
    "double click" => double_click_at(tab, 280.0, 210.0)
    "chart" => for label in ["Chart", css(".bar input"), "Go to this coat"] { tab.click(label) }
    "stop and look" => stop_at(tab, 3)
    else => {
      pull_up_at(tab, 3)
      tab.press("z")
      tab.resize(360, 640)
    }
  }

  wait(5s)
  expect mile_on_map(tab) == "Mile 3" and shows_whole(tab)
  for (width, height) in [
    (360, 740), (3840, 600), (960, 959), (740, 360), (1024, 1366), (1280, 800),
  ] {
    tab.resize(width, height)
    expect mile_on_map(tab) == "Mile 3" and shows_whole(tab) and is_in_window(tab, height)
    (sign, frame) =
      (tab.bounding_box(css(".studied .ground")), tab.bounding_box(css(".windshield")))
    expect sign.width > 0.8 * frame.width or sign.height > 0.6 * frame.height
  }
}

test "turning the phone brings back a sign that typing scrolled off, but leaves her in the notebook" {
  set_time_limit(60s)
  (distance, is_shown) = each((200.0, true), (600.0, false))
  tab = phone_on_its_side()
  stop_at(tab, 3)
  tab.click("Directory")
  tab.scroll_by(css("main"), 0.0, -5000.0)
  tab.scroll_by(css(".route"), 0.0, distance)
  expect not is_in_window(tab, 360)
  tab.resize(360, 740)
  expect shows_whole(tab) and is_in_window(tab, 740) == is_shown
}

test "a change of shape doesn't undo a zoom that she set by hand, or stop a car that's driving" {
  set_time_limit(60s)
  (button, is_at_wall) = each(("Zoom in", true), ("Show all", false), ("Back to the car", false))
  tab = set_out()
  stop_at(tab, 3)
  tab.click(button)
  wait(2s)
  before = tab.bounding_box(css("[data-lot='2']"))
  for (width, height) in [(360, 740), (1280, 800)] {
    tab.resize(width, height)
    wait(2s)
  }

  expect tab.bounding_box(css("[data-lot='2']")) == before
  expect tab.is_visible("Back to the car") == is_at_wall
}
