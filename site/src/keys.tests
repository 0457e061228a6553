import test_tabs { BrowserTab, css, role, wait }
import ./helpers {
  chosen_coat, mile_in_car, read_sign, relit_year, resume, rubbing, set_out, stop_at,
}
import ./rules/highway { Highway }

with test_tabs

test "the motel can be found and relit with the keyboard alone" {
  tab = set_out()
  for key in ["left", "r", "right", "right", "z"] { tab.press(key) }

  wait(2s)
  for key in ["down", "down", "down", "up"] { tab.press(key) }

  expect rubbing(tab) == "WIL_ __SE C_UR_"
  tab.press("down")
  tab.press("t")
  expect tab.is_focused("Name on the sign")
  tab.type("Name on the sign", "mirage lodge")
  tab.press("enter")
  tab.press("r")
  expect relit_year(tab) == "1960"
  tab.press("escape")
  wait(2s)
  expect tab.is_visible("Mile 3") and tab.is_visible("Stop and look")
}

test "an arrow that's meant for the picture, the tabs or the slider does just one thing" {
  tab = set_out()
  tab.press_in(css(".zoomable-frame"), "right")
  tab.press_in("Family", "right")
  expect mile_in_car(tab) == "Mile 2" and tab.is_visible("County business directory")

  read_sign(tab, 3, "Oldest coat", "mirage lodge")
  tab.click("Relight 1960")
  tab.press_in("Year", "right")
  expect relit_year(tab) == "1961" and tab.has_text(css(".here"), "Mile 3:")
}

test "Escape closes the suggestions before it takes her back to the car" {
  tab = set_out()
  stop_at(tab, 3)
  tab.type("Name on the sign", "vega")
  expect tab.is_visible(role(:option, "VEGA CURIOS"))
  tab.press("escape")
  wait(2s)
  expect tab.value("Name on the sign") == "vega"
  tab.press("escape")
  wait(2s)
  expect tab.is_visible("Stop and look")
}

test "the keys are listed" {
  tab = set_out()
  tab.click("Keys")
  expect tab.has_text(css("dialog"), "Drive west")
}

test "the arrows drive once she has read about them" {
  tab = set_out()
  tab.click("Keys")
  tab.click("Close")
  tab.press("right")
  expect mile_in_car(tab) == "Mile 2"
}

// Each control that has the focus in turn, apart from those that have a use for these arrows.
fn for_each_control(tab: BrowserTab, except: Str, check_keys: fn()) {
  var tried = 0
  for _ in 0..tab.count(css("button, input, [tabindex]")) {
    tab.press("tab")
    if tab.count(css(":focus:not({except})")) == 0 { continue }
    check_keys()
    tried += 1
  }

  expect tried >= 20
}

test "wherever the focus is, left and right drive, unless that control has a use for them" {
  set_time_limit(120s)
  tab = set_out()
  tab.click("Mile 5")
  for_each_control(tab, "[role=tab]", () => {
    tab.press("right")
    expect mile_in_car(tab) == "Mile 6"
    tab.press("left")
    expect mile_in_car(tab) == "Mile 5"
  })
}

test "wherever the focus is at a wall, up and down change the coat, with the same exception" {
  set_time_limit(120s)
  tab = set_out()
  stop_at(tab, 3)
  for_each_control(tab, ".zoomable-frame, input, [role=tabpanel]", () => {
    tab.press("down")
    expect chosen_coat(tab) == "1 down"
    tab.press("up")
    expect chosen_coat(tab) == "Top coat"
  })
}

test "at a wall, the arrows still move the picture and the notebook's page, and nothing else" {
  tab = set_out()
  stop_at(tab, 3)
  for key in ["down", "right"] { tab.press_in(css(".zoomable-frame"), key) }

  tab.press_in(role(:tabpanel), "down")
  expect rubbing(tab) == "V_GA _UR__S"
}

test "up and down change the coat once she has named a sign from the directory" {
  tab = set_out()
  stop_at(tab, 1)
  tab.click("Directory")
  if each(true, false) { tab.click("SAGE MARKET") } else { tab.press_in("SAGE MARKET", "enter") }

  tab.press("down")
  expect rubbing(tab) == "SK____E MOTE_"
  tab.press("down")
  expect rubbing(tab) == "__LF _OON __T_QU__"
  for key in ["up", "up"] { tab.press(key) }

  expect rubbing(tab) == "SAGE MARKET" and tab.is_visible("County business directory")
  expect tab.is_focused("Dashboard")
}

// She starts at mile 3, at its middle coat or its oldest.
fn expect_every_key_to_work(tab: BrowserTab) {
  for (key, coat) in [("down", 3), ("up", 2), ("up", 1), ("down", 2)] {
    tab.press(key)
    expect tab.attribute(css(".coats > :nth-child({coat})"), "aria-pressed") == "true"
  }

  for (key, mile) in [("right", "Mile 4"), ("left", "Mile 3")] {
    tab.press(key)
    expect mile_in_car(tab) == mile
  }

  for key in ["z", "down"] { tab.press(key) }

  expect tab.attribute(css(".coats > :nth-child(2)"), "aria-pressed") == "true"
  tab.press("escape")
  expect tab.is_visible("Stop and look")
}

type Way =
  | enter
  | try_it
  | suggestion_by_mouse
  | suggestion_by_key
  | listed_by_mouse
  | listed_by_key

fn name_sign(tab: BrowserTab, name: Str, way: Way) {
  if way is not :listed_by_mouse | :listed_by_key { tab.type("Name on the sign", name) }
  match way {
    :enter => tab.press("enter")
    :try_it => tab.click("Try it")
    :suggestion_by_mouse => tab.click(role(:option, name))
    :suggestion_by_key => for key in ["down", "enter"] { tab.press(key) }
    :listed_by_mouse => tab.click(name)
    :listed_by_key => tab.press_in(name, "space")
  }
}

// The family's sign turns the notebook to their story in a wide window, but not in a narrow one.
test "however she names a sign, something has the focus and every key goes on working" {
  set_time_limit(120s)
  way = Way.all[each(0..6)]
  (coat, name, width) = each(
    ("1 down", "WILD ROSE COURT", 1280),
    ("Oldest coat", "MIRAGE LODGE", 1280),
    ("Oldest coat", "MIRAGE LODGE", 360),
  )
  tab = set_out()
  tab.resize(width, 800)
  stop_at(tab, 3)
  for label in ["Directory", coat] { tab.click(label) }

  name_sign(tab, name, way)
  expect rubbing(tab) == name and tab.count(css("main :focus")) == 1
  expect_every_key_to_work(tab)
}

test "the keys go on working, whatever disables the name that she last pressed" {
  set_time_limit(120s)
  road = Highway(54)
  tab = resume(road, [road.place_of(:motel)])
  stop_at(tab, 3)
  for label in ["Directory", "1 down", "SAGE MARKET"] { tab.click(label) }

  expect tab.is_focused("SAGE MARKET")
  match each("a read coat", "the car", "another tab") {
    "a read coat" => tab.press("down")
    "the car" => for key in ["escape", "z"] { tab.press(key) }
    else => _ = resume(road, road.places())
  }

  expect_every_key_to_work(tab)
}
