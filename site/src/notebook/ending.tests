import test_tabs { css, wait }
import ../helpers { mile_on_map, read_sign, resume, set_out, stop_at, take_highway }
import ../rules/highway { Highway }
import ../rules/people { Chapter }
import ../rules/sample_notes { family_signs }

test "following the leads tells the whole story, and ends at the last door" with test_tabs {
  set_time_limit(120s)
  tab = set_out()
  read_sign(tab, 3, "Oldest coat", "mirage lodge")
  read_sign(tab, 9, "2 down", "rainbow pies")
  expect tab.is_visible("Pearl first had a bakery in a building that was put up as a curio shop.")
  read_sign(tab, 6, "2 down", "rainbow pies")
  read_sign(tab, 7, "Oldest coat", "star market")
  read_sign(tab, 10, "Top coat", "royal tires")
  expect not tab.is_visible("Knock on the door") and not tab.is_visible("Go and see Carla")
  read_sign(tab, 2, "Top coat", "skyview rocks")

  expect tab.texts(css(".dateline")) == [
    "1930–1936 · STAR MARKET · mile 7",
    "1937–1945 · RAINBOW PIES · mile 6",
    "1946–1951 · RAINBOW PIES · mile 9",
    "1952–1968 · MIRAGE LODGE · mile 3",
    "1969–1979 · ROYAL TIRES · mile 10",
    "1980–1989 · SKYVIEW ROCKS · mile 2",
  ]
  expect tab.count(css(".lead")) == 0 and tab.is_visible("Go and see Carla")

  tab.click("Knock on the door")
  expect tab.has_text(css("dialog"), "against room 5, with a note in Pearl's pencil.")
  tab.click("Relight 1957")
  wait(2s)
  expect tab.is_visible("Mile 3: Mirage Lodge, kept by Anton and Pearl Haddad")
  expect tab.count(css(".band .recovered")) == 60

  tab.reload()
  expect tab.count(css("dialog")) == 0 and tab.has_text(css(".ending"), "February 1957.")
}

test "any of the family's walls offers the last door, until she has knocked" with test_tabs {
  road = Highway(54)
  tab = resume(road, family_signs(road))
  stop_at(tab, 10)
  tab.click("Go and see Carla")
  expect tab.name_of(css("dialog")) == "The last door" and mile_on_map(tab) == "Mile 2"
  tab.click("Close")
  expect tab.texts(css(".ending h3")) == ["Room 5"]
  tab.click("Stop and look")
  wait(2s)
  expect tab.is_visible("Relight 1984") and not tab.is_visible("Go and see Carla")
}

test "the last door stays shut while any one place is missing" with test_tabs {
  road = Highway(1)
  missing = each(Chapter.all)
  tab = resume(road, road.places().filter(place => place != road.place_of(missing)))
  expect tab.is_visible("5 of 6 places found") and tab.count(css(".ending")) == 0
}

test "another tab can't take her to an ending that she hasn't earned" with test_tabs {
  set_time_limit(60s)
  road = Highway(1)
  tab = resume(road, family_signs(road))
  expect tab.has_text(css(".ending"), "Gold Spur Gifts is the one place")
  tab.click("Knock on the door")
  expect tab.has_text(css("dialog"), "August 1958.") and tab.is_visible("Relight 1958")
  take_highway(set_out(), "2")
  expect tab.count(css("dialog")) == 0 and tab.is_visible("Whose motel was it?")
}

test "on a phone held sideways, the ending opens at its first words" with test_tabs {
  road = Highway(1)
  tab = resume(road, family_signs(road))
  tab.resize(740, 360)
  tab.click("Knock on the door")
  wait(1s)
  expect tab.bounding_boxes(css("dialog .told"))[0].y >= tab.bounding_box(css("dialog")).y
}

test "a door that another tab took her from doesn't open by itself later" with test_tabs {
  set_time_limit(60s)
  road = Highway(1)
  tab = resume(road, family_signs(road))
  tab.click("Knock on the door")
  take_highway(set_out(), "2")
  take_highway(tab, "1")
  expect tab.count(css("dialog")) == 0
}
