import test_tabs { css, open_blank_tab, open_tab, wait }
import ./helpers {
  are_just, guess, mile_in_car, read_sign, relit_year, resume, rubbing, set_out, stop_at, verdict,
}
import ./rules/highway { Highway }
import ./scene/lettering
import ./scene/roofs

test "the example in README.md runs as shown" with test_tabs {
  tab = set_out()
  expect tab.is_visible("HIGHWAY 54") and mile_in_car(tab) == "Mile 1"
  expect tab.has_text(
    css(".lead"),
    "Find the Mirage Lodge. Motels were built under a row of gables",
  )
  for _ in 0..2 { tab.click("East") }

  expect mile_in_car(tab) == "Mile 3" and tab.is_visible("Row of gables · 3 coats of paint")
  tab.click("Stop and look")
  expect rubbing(tab) == "V_GA _UR__S"
  tab.click("Oldest coat")
  expect rubbing(tab) == "M__AG_ L__G_" and tab.is_visible("The emblem of a motel")
  guess(tab, "mirage lodge")
  expect rubbing(tab) == "MIRAGE LODGE"
  expect verdict(tab).starts_with("Anton and Pearl Haddad, 1952–1968.")
  tab.click("Relight 1960")
  expect relit_year(tab) == "1960" and tab.is_visible("The boom years · 4,200 cars a day · 8 open")
}

test "the strip has ten buildings, each under its own roof" with test_tabs {
  tab = open_tab("/")
  expect tab.count(css(".lot")) == 10
  expect tab.attribute(css(".lot[data-roof='Row of gables']"), "transform") == "translate(1460 505)"
}

test "each building is drawn under the roof of the trade that built it" with test_tabs {
  tab = open_tab("/")
  for lot, building in Highway(54).buildings {
    trade = building.layers[0].stay.business.trade

    // A pump canopy is a rounded bar, and every other roof is drawn along its outline.
    shape = if trade == :fuel { "rect[width='586']" } else { "[d='{roofs.outline(trade)}']" }
    expect tab.count(css("[data-lot='{lot}'] {shape}")) > 0
  }
}

test "each wall is drawn with its coats in order, and each letter in its own place" with test_tabs {
  tab = open_tab("/")
  road = Highway(54)
  for place in road.places() {
    coat = "[data-lot='{place.lot}'] .coat:nth-child({place.depth + 1})"
    remains = road.layer(place).remains
    expect tab.count(css("{coat} .letters > *")) == remains.count(mark => mark != ' ')
    for at, mark in remains {
      if mark == ' ' { continue }
      drawn = css("{coat} [data-at='{at}']")
      expect tab.attribute(drawn, "data-letter") == mark.map(letter => "{Char(letter)}")
      if mark is some(letter) { expect tab.attribute(drawn, "d") == lettering.stroke(letter) }
      expect tab.attribute(drawn, "transform")
        == "translate({at * 16 + if mark is none { 5 } else { 0 }} 0)"
    }
  }
}

// Highway 3 has a wall of five coats.
test "on other highways too, the walls show the surviving letters and no others" with test_tabs {
  set_time_limit(120s)
  road = Highway(each(3, 500, 999))
  tab = resume(road, [])
  for lot, building in road.buildings {
    var marks = List<Text>()
    for depth, layer in building.layers {
      for at, mark in layer.remains {
        if mark == ' ' { continue }
        drawn = if mark is some(letter) {
          ".painted[d='{lettering.stroke(letter)}']"
        } else {
          ".holes"
        }

        marks.push("[data-lot='{lot}'] .coat:nth-child({depth + 1}) {drawn}[data-at='{at}']")
      }
    }

    expect are_just(tab, "[data-lot='{lot}'] .letters > *", marks)
  }
}

test "she drives from stop to stop, and no farther than the ends" with test_tabs {
  tab = open_tab("/")
  expect tab.is_disabled("West")
  tab.click("East")
  tab.click("East")
  wait(4s)
  expect tab.is_visible("Mile 3") and tab.is_visible("Row of gables · 3 coats of paint")
  expect tab.attribute(css(".roadside"), "transform") == "translate(-1460 0)"
  tab.click("Mile 10")
  expect tab.is_disabled("East") and not tab.is_disabled("West")
}

test "she can turn round in the middle of a drive" with test_tabs {
  tab = open_tab("/")
  tab.click("Mile 10")
  wait(500ms)
  tab.click("Mile 2")
  wait(5s)
  expect tab.attribute(css(".roadside"), "transform") == "translate(-730 0)"
  expect tab.attribute(css(".car"), "transform") == "translate(0 574) scale(-1 1)"
}

test "every part of the trip fits a phone" with test_tabs {
  set_time_limit(60s)
  tab = set_out()
  tab.resize(360, 740)
  expect not tab.overflows_horizontally(css("html"))
  stop_at(tab, 1)
  tab.click("Oldest coat")
  tab.click("Directory")
  tab.click("HALF MOON ANTIQUES")
  expect rubbing(tab) == "HALF MOON ANTIQUES" and not tab.overflows_horizontally(css("html"))

  sign = tab.bounding_box(css(".studied .ground"))
  expect sign.x >= 0.0 and sign.x + sign.width <= 360.0 and sign.width > 300.0

  read_sign(tab, 3, "Oldest coat", "mirage lodge")
  tab.click("Relight 1960")
  expect not tab.overflows_horizontally(css("html"))
}

test "nothing that she presses makes the page fail" with test_tabs {
  set_time_limit(120s)
  tab = set_out()
  read_sign(tab, 3, "Oldest coat", "mirage lodge")
  tab.run_random_steps(60)
}

test "a swipe drives to the next stop, and at once for someone who wants no motion" with test_tabs {
  tab = open_blank_tab()
  tab.add_touch_screen()
  tab.set_reduced_motion(true)
  tab.visit("/")
  tab.finger_down(css(".windshield"), 500, 200)
  for x in [400.0, 250.0, 100.0] { tab.finger_move(css(".windshield"), x, 200) }

  tab.finger_up()
  expect tab.attribute(css(".roadside"), "transform") == "translate(-730 0)"
}

test "every building is boarded up, except where the family still lives" with test_tabs {
  tab = open_tab("/")
  lots = List.filled_by(10, lot => lot)
  expect lots.filter(lot => tab.count(css("[data-lot='{lot}'] .boards")) == 0) == [1]
}

test "every dialog opens at its top, however short the window" with test_tabs {
  set_time_limit(120s)
  road = Highway(1)
  tab = resume(road, road.places())
  (width, height) = each((320, 480), (740, 360))
  tab.resize(width, height)
  for opener in ["Knock on the door", "Another highway", "?"] {
    if opener == "?" { tab.press(opener) } else { tab.click(opener) }
    wait(1s)
    expect tab.bounding_boxes(css("dialog > *"))[0].y >= tab.bounding_box(css("dialog")).y
    tab.press("escape")
    expect tab.count(css("dialog")) == 0
  }
}
