import test_tabs { BrowserTab, css, wait }
import ../helpers { read_sign, resume, set_out, stop_at, verdict }
import ../rules/highway { Highway }
import ../rules/story

with test_tabs

test "the key is the first lead, and the motel leads both back and forward" {
  tab = set_out()
  expect tab.texts(css(".history text"))
    == ["5", "MIRAGE LODGE", "DROP IN ANY MAILBOX", "HIGHWAY 54"]
  expect tab.count(css(".lead")) == 1 and not tab.screen().contains("Haddad")
  tab.click("I'm stuck")
  expect tab.is_visible("Try mile 3.")

  read_sign(tab, 3, "Oldest coat", "mirage lodge")
  expect tab.is_visible("The Haddad family") and tab.is_visible("1 of 6 places found")
  expect tab.texts(css(".dateline")) == ["1952–1968 · MIRAGE LODGE · mile 3"]
  expect tab.has_text(css("article"), "opened, in 1966. They kept the sign lit through 1968")
  expect tab.texts(css(".lead p")) == [
    "A menu shows that after the war, Pearl had a bakery 6 miles east of the Mirage Lodge.",
    "A clipping says that Maxine Haddad opened a garage, and painted its name straight over that "
      + "of Red Mesa Gifts.",
  ]
  expect tab.count(css(".nudge")) == 0
}

test "each chapter has its own story, and each lead its own mile" {
  road = Highway(999)
  tab = resume(road, [road.place_of(:kitchen), road.place_of(:homecoming)])
  expect tab.texts(css("article p:last-child"))
    == [story.tell(road, :kitchen), story.tell(road, :homecoming)]
  expect tab.texts(css(".lead p")) == [
    "A deed shows that Silas built their first place himself. It was a filling station, and the "
      + "roof should give it away.",
    "A menu shows that after the war, Cora had a cafe 5 miles east of her first one.",
    "Find the Oasis Motel. Motels were built under a row of gables, and its name will be in the "
      + "oldest coat of paint.",
    "A clipping says that Lorna Kowalski opened an ice cream stand, and painted its name straight "
      + "over that of Royal Curios.",
  ]
  for nth in 1..=4 { tab.click(css(".lead:nth-of-type({nth}) button")) }

  expect tab.texts(css(".nudge")) == ["Try mile 9.", "Try mile 7.", "Try mile 4.", "Try mile 6."]
}

test "places that she stumbles on are put in the order of their years" {
  tab = set_out()
  read_sign(tab, 2, "Top coat", "skyview rocks")
  read_sign(tab, 7, "Oldest coat", "star market")
  expect tab.is_visible("One of theirs!")
  read_sign(tab, 7, "Top coat", "oasis diner")
  expect not tab.is_visible("One of theirs!")
  expect tab.texts(css(".dateline"))
    == ["1930–1936 · STAR MARKET · mile 7", "1980–1989 · SKYVIEW ROCKS · mile 2"]
}

test "the directory opens at the sign's trade, and its names can be tried only at a wall" {
  tab = set_out()
  tab.click("Directory")
  expect tab.count(css(".directory button")) == 90 and tab.is_disabled("VEGA CURIOS")
  stop_at(tab, 3)
  expect tab.texts(css(".directory h3"))[0] == "Curio shops"
  expect tab.attribute(css(".studied .emblem path:first-child"), "d")
    == tab.attribute(css(".current h3 path:first-child"), "d")
  tab.click("VEGA CURIOS")
  expect verdict(tab).starts_with("Wanda Fong") and tab.is_disabled("VEGA CURIOS")
  expect tab.texts(css(".directory button:has(svg)")) == ["VEGA CURIOS"]

  tab.click("Oldest coat")
  tab.click("MIRAGE LODGE")
  tab.click("Read their story")
  wait(1s)
  expect tab.is_visible("No vacancy")
}

test "the guide says what each roof was built for" {
  tab = set_out()
  tab.click("Roofs")
  expect tab.count(css(".roofs li")) == 10
  expect tab.texts(css(".roofs li")).has("Windmill Built as a bakery")
}

fn is_open_in_sight(tab: BrowserTab) -> Bool {
  (leaf, open) = (tab.bounding_box(css(".leaf")), tab.bounding_box(css(".directory .current")))
  leaf.y <= open.y and open.y + open.height <= leaf.y + leaf.height
}

test "a directory that she has leafed through still falls open at the wall's trade" {
  tab = set_out()
  tab.click("Directory")
  tab.scroll_by(css(".leaf"), 0.0, 1200.0)
  stop_at(tab, 3)
  expect is_open_in_sight(tab)
}

// The two older coats at mile 3 are both motels'.
test "at each new sign, its trade's names are in sight, wherever she had scrolled to" {
  set_time_limit(60s)
  distance = each(300.0, 5000.0)
  tab = set_out()
  tab.click("Directory")
  tab.focus("Dashboard")
  for key in ["z", "down", "up", "right", "right", "z", "down", "down", "escape", "z"] {
    tab.scroll_by(css(".leaf"), 0.0, distance)
    tab.press(key)
    wait(1s)
    if key is not "right" | "escape" { expect is_open_in_sight(tab) }
  }
}
