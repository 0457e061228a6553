import test_tabs { BrowserTab, css, open_blank_tab, wait }
import ./helpers { guess, rubbing, set_out, verdict }

with test_tabs

fn mile(tab: BrowserTab) -> Text? { tab.attribute(css("[aria-current=location]"), "aria-label") }

fn shows_whole(tab: BrowserTab, selector: Str = ".studied .ground") -> Bool {
  (sign, frame) = (tab.bounding_box(css(selector)), tab.bounding_box(css(".windshield")))
  frame.x <= sign.x
    and sign.x + sign.width <= frame.x + frame.width
    and frame.y <= sign.y
    and sign.y + sign.height <= frame.y + frame.height
}

fn pull_up_at(tab: BrowserTab, at: Int) {
  tab.click("Mile {at}")
  wait(5s)
}

fn double_click_at(tab: BrowserTab, x: F64, y: F64) {
  tab.point_at(css(".windshield"), x, y)
  tab.double_click(css(".windshield"))
}

fn double_tap_at(tab: BrowserTab, x: F64, y: F64) {
  for _ in 0..2 {
    tab.finger_down(css(".windshield"), x, y)
    tab.finger_up()
  }
}

fn phone_on_its_side() -> BrowserTab {
  tab = open_blank_tab()
  tab.add_touch_screen()
  tab.resize(740, 360)
  tab.visit("/")
  tab.set_frame_rate(2)
  tab
}

test "one double click on a neighbor's sign stops her at that wall" {
  set_time_limit(60s)
  tab = set_out()
  tab.resize(1366, 650)
  pull_up_at(tab, 5)
  double_click_at(tab, 900.0, 220.0)
  wait(5s)
  expect mile(tab) == "Mile 6" and shows_whole(tab) and rubbing(tab) == "_ED ME__ D_NU_S"
  guess(tab, "RED MESA DONUTS")
  expect rubbing(tab) == "RED MESA DONUTS" and verdict(tab).contains("1972–1976")
}

test "so does one double tap, on a neighbor's sign or on her own" {
  set_time_limit(60s)
  (at, letters) = each((4, "R_D __C_ _I_TS"), (5, "RAI__O_ _O___"))
  tab = phone_on_its_side()
  pull_up_at(tab, 5)
  sign = tab.bounding_box(css("[data-lot='{at - 1}'] .wall"))
  double_tap_at(tab, sign.x + sign.width / 2.0, sign.y + sign.height / 2.0)
  wait(5s)
  expect mile(tab) == "Mile {at}" and shows_whole(tab) and rubbing(tab) == letters
}
