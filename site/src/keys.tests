import test_tabs { css, role, wait }
import ./helpers { read_sign, rubbing, set_out, stop_at }

with test_tabs

test "the motel can be found and relit with the keyboard alone" {
  tab = set_out()
  for key in ["left", "r", "right", "right", "z"] { tab.press(key) }

  wait(2s)
  for key in ["down", "down", "down", "up"] { tab.press(key) }

  expect rubbing(tab) == "WIL_ __SE C_UR_"
  tab.press("down")
  tab.press("t")
  expect tab.is_focused("Name on the sign")
  tab.type("Name on the sign", "mirage lodge")
  tab.press("enter")
  tab.press("r")
  expect tab.texts(css(".relighting h2")) == ["1960"]
  tab.press("escape")
  wait(2s)
  expect tab.is_visible("Mile 3") and tab.is_visible("Stop and look")
}

test "an arrow that's meant for the picture, the tabs or the slider does just one thing" {
  tab = set_out()
  tab.press_in(css(".zoomable-frame"), "right")
  tab.press_in("Family", "right")
  expect tab.texts(css(".wheel h2")) == ["Mile 2"] and tab.is_visible("County business directory")

  read_sign(tab, 3, "Oldest coat", "mirage lodge")
  tab.click("Relight 1960")
  tab.press_in("Year", "right")
  expect tab.texts(css(".relighting h2")) == ["1961"] and tab.has_text(css(".here"), "Mile 3:")
}

test "Escape closes the suggestions before it takes her back to the car" {
  tab = set_out()
  stop_at(tab, 3)
  tab.type("Name on the sign", "vega")
  expect tab.is_visible(role(:option, "VEGA CURIOS"))
  tab.press("escape")
  wait(2s)
  expect tab.value("Name on the sign") == "vega"
  tab.press("escape")
  wait(2s)
  expect tab.is_visible("Stop and look")
}

test "the keys are listed" {
  tab = set_out()
  tab.click("Keys")
  expect tab.has_text(css("dialog"), "Drive west")
}

test "the arrows drive once she has read about them" {
  tab = set_out()
  tab.click("Keys")
  tab.click("Close")
  tab.press("right")
  expect tab.texts(css(".wheel h2")) == ["Mile 2"]
}
