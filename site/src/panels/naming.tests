import test_tabs { css, role, wait }
import ../helpers { guess, read_sign, rubbing, set_out, stop_at, verdict }

with test_tabs

test "the right name is chalked in, looked up, and still there after a reload" {
  tab = set_out()
  stop_at(tab, 3)
  guess(tab, " vega  curios")
  expect rubbing(tab) == "VEGA CURIOS"
  expect verdict(tab) == "Wanda Fong, 1985–1989. Still open when the records end."
  expect tab.count(css(".chalked")) == 4
  expect tab.attribute(css(".chalked[data-at='5']"), "data-letter") == "C"
  expect tab.texts(css(".coats button")) == ["Vega Curios", "1 down", "Oldest coat"]

  tab.reload()
  expect tab.count(css(".route .read")) == 1
  expect tab.count(css("[aria-label='Mile 3'] i.read:last-child")) == 1
}

test "a wrong name is told why, and goes in no notes" {
  tab = set_out()
  stop_at(tab, 3)
  tab.click("Oldest coat")
  guess(tab, "sunset lodge")
  expect verdict(tab) == "SUNSET LODGE has “S” where the wall has “M”."
  expect tab.texts(css(".clash")) == ["M"]
  guess(tab, "vega curios")
  expect verdict(tab) == "VEGA CURIOS is too short for this sign."
  guess(tab, "wild rose court")
  expect verdict(tab) == "WILD ROSE COURT is too long for this sign."
  guess(tab, "manage lédge")
  expect verdict(tab) == "The county directory has no MANAGE LéDGE."
  expect rubbing(tab) == "M__AG_ L__G_" and tab.count(css(".route .read")) == 0
}

test "a guess and its verdict don't follow her to another coat" {
  tab = set_out()
  stop_at(tab, 3)
  guess(tab, "sunset lodge")
  tab.click("1 down")
  expect tab.value("Name on the sign") == "" and tab.is_disabled("Try it")
  expect verdict(tab).starts_with("Each pair of bolt holes")
}

test "a few letters bring up names to pick from" {
  tab = set_out()
  stop_at(tab, 4)
  tab.type("Name on the sign", "k gif")
  tab.click(role(:option, "RED ROCK GIFTS"))
  expect verdict(tab) == "Ramon Ott, 1951–1957. Crowded out by the competition."
  tab.click("Oldest coat")
  guess(tab, "oasis diner")
  expect verdict(tab) == "Edna Gentry, 1934–1938. Moved to mile 7."
}

test "there are at most six suggestions" {
  tab = set_out()
  stop_at(tab, 8)
  tab.click("1 down")
  tab.type("Name on the sign", "red")
  expect tab.texts(css("[role=option]")) == [
    "RED HAWK GAS", "RED HAWK MALTS", "RED HAWK SALVAGE",
    "RED MESA DONUTS", "RED MESA GIFTS", "RED MESA SALVAGE",
  ]
}

test "a gap in the wrong place is called a gap, in her guess or on the wall" {
  tab = set_out()
  read_sign(tab, 8, "1 down", "red mesa donuts")
  expect verdict(tab) == "RED MESA DONUTS has a gap where the wall has “L”."
  tab.click("Oldest coat")
  guess(tab, "eagle tires")
  expect verdict(tab) == "EAGLE TIRES has “E” where the wall has a gap."
}

test "two tabs add to the same notes" {
  (first, second) = (set_out(), set_out())
  stop_at(first, 3)
  stop_at(second, 1)
  guess(first, "vega curios")
  guess(second, "sage market")
  wait(1s)
  expect first.count(css(".route .read")) == 2 and second.count(css(".route .read")) == 2
}

test "Try it stays beside the field when no name matches" {
  tab = set_out()
  stop_at(tab, 3)
  before = tab.bounding_box("Try it")
  tab.type("Name on the sign", "xyz")
  expect tab.bounding_box("Try it") == before
}

test "whatever she types and tries, nothing moves, and nothing hides the verdict" {
  set_time_limit(120s)
  tab = set_out()
  stop_at(tab, 3)
  (width, height) = each((1280, 800), (360, 740))
  tab.resize(width, height)
  fixtures = css(".windshield, .coats button, .rubbing, .sign .primary")
  before = tab.bounding_boxes(fixtures)
  for typed in [
    "e",
    "xyz",
    "sunset lodge",
    "wild rose court",
    "lodge ".repeat(600),
    "w".repeat(600),
  ] {
    tab.type("Name on the sign", "")
    tab.paste("Name on the sign", typed)
    expect tab.bounding_boxes(fixtures) == before
    tab.press("enter")
    expect tab.bounding_boxes(fixtures) == before

    // This fails if something else is on top.
    tab.point_at(css(".wrong"), 20.0, 10.0)
  }
}

test "the right name is taken, whichever kind of space is in it" {
  tab = set_out()
  stop_at(tab, 3)
  guess(tab, each("vega\u{a0}curios", "vega\u{3000}curios\u{a0}"))
  expect verdict(tab).starts_with("Wanda Fong")
}
