import test_tabs { css, wait }
import ../helpers { chosen_coat, resume, rubbing, set_out, stop_at }
import ../rules/highway { Highway }

with test_tabs

test "she zooms in, and reads older names beneath newer ones" {
  tab = set_out()
  stop_at(tab, 3)
  expect tab.texts(css(".coats button")) == ["Top coat", "1 down", "Oldest coat"]
  expect rubbing(tab) == "V_GA _UR__S" and tab.is_visible("The emblem of a curio shop")
  expect tab.count(css(".peeled")) == 0

  tab.click("Oldest coat")
  expect rubbing(tab) == "M__AG_ L__G_" and tab.is_visible("The emblem of a motel")
  expect tab.count(css("[data-lot='2'] .peeled")) == 2
  expect tab.count(css("[data-lot='2'] .studied:first-child")) == 1

  tab.click("Back to the car")
  wait(2s)
  expect tab.count(css(".peeled")) == 0 and tab.is_visible("Stop and look")
}

test "driving off starts the next wall at its top coat" {
  tab = set_out()
  stop_at(tab, 3)
  tab.click("Oldest coat")
  stop_at(tab, 1)
  expect rubbing(tab) == "SAG_ MA_KE_"
}

test "a wall's only coat is called that, and neither Up nor Down changes it" {
  tab = resume(Highway(3), [])
  tab.click("Mile 3")
  expect tab.is_visible("Row of gables · 1 coat of paint")
  tab.click("Stop and look")
  wait(2s)
  expect tab.texts(css(".coats button")) == ["Only coat"] and rubbing(tab) == "__P_Y_ C_U_T"
  for key in ["up", "down"] {
    tab.press(key)
    expect chosen_coat(tab) == "Only coat" and rubbing(tab) == "__P_Y_ C_U_T"
  }
}

test "a wall of five coats doesn't push the picture up" {
  tab = set_out()
  tab.store(:local, "glovebox", `{"route": 3}`)
  tab.resize(1280, 800)
  wait(1s)
  before = tab.bounding_box(css(".windshield"))
  stop_at(tab, 1)
  expect tab.count(css(".coats button")) == 5 and tab.bounding_box(css(".windshield")) == before
}
