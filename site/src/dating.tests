import test_tabs { BrowserTab, css }
import ./helpers {
  clip_photograph, progress, read_sign, relit_year, resume, set_out, take_highway, try_year,
  year_verdict,
}
import ./rules/highway { Highway }
import ./rules/sample_notes { two_signs }
import ./rules/simulation { Place }

with test_tabs

test "she reads two signs and dates a photograph" {
  set_time_limit(120s)
  tab = set_out()
  clip_photograph(tab, Highway(54), 1939)
  for typed in ["1939", "1950"] {
    expect try_year(tab, typed).starts_with("Your notes still allow 60 years.")
  }

  for typed in ["1929", "1990", "1939.5", "soon", ""] {
    expect try_year(tab, typed) == "That isn't a year from 1930 to 1989."
  }

  read_sign(tab, 5, "Oldest coat", "mirage garage")
  expect try_year(tab, "1940").contains("Mirage Garage, which wasn't there then")
  expect try_year(tab, "1935").starts_with("Your notes still allow 7 years.")
  wrong = tab.screen()
  expect try_year(tab, "1939").starts_with("Your notes still allow 7 years.")
  expect tab.screen().replace("1939", "1935") == wrong.replace("1939", "1935")

  // The count that she was told is out of date now, but only asking again dates it.
  read_sign(tab, 7, "Top coat", "oasis diner")
  expect year_verdict(tab).starts_with("Find these roofs") and tab.count(css(".pin")) == 0
  expect try_year(tab, "1935").contains("Oasis Diner, which wasn't there then")
  expect try_year(tab, "1939") == "That recovers 1939. 1 of 10 photographs dated."
  expect tab.texts(css(".clipped h3")) == ["No. 2 · 1939, miles 5–7"]
  expect tab.count(css(".bar")) == 2 and tab.count(css(".pin")) == 1
  expect tab.count(css(".ruler")) == 0

  tab.click("Relight 1939 at mile 6")
  expect relit_year(tab) == "1939"
  expect tab.is_visible("Mile 6: a bakery whose sign you haven't read")
}

fn check_one_date(tab: BrowserTab) {
  expect progress(tab) == ["2 of 34 signs read", "1 of 60 years recovered"]
  tab.click("Family")
  expect tab.count(css(".lead")) == 1 and tab.has_text(css(".lead"), "Find the Mirage Lodge.")
  tab.click("Shoebox")
  expect tab.is_visible("1 of 10 photographs dated")
  tab.click("Relight 1939 at mile 6")
  expect relit_year(tab) == "1939" and tab.has_text(css(".here"), "Mile 6:")
}

test "a date outlasts a reload and a trip to another highway, where nothing is dated" {
  set_time_limit(120s)
  tab = resume(Highway(54), two_signs)
  clip_photograph(tab, Highway(54), 1939)
  _ = try_year(tab, "1939")
  check_one_date(tab)
  tab.reload()
  check_one_date(tab)
  take_highway(tab, "43")
  expect tab.is_visible("0 of 3 photographs dated")
    and progress(tab)[1] == "0 of 60 years recovered"
  take_highway(tab, "54")
  check_one_date(tab)
}

test "dating a year of the family's that she already has recovers no more" {
  road = Highway(54)
  tab = resume(road, [(2, 0), (2, 1), (1, 1)].map(((lot, depth)) => Place { lot, depth }))
  clip_photograph(tab, road, 1968)
  expect progress(tab)[1] == "17 of 60 years recovered"
  expect try_year(tab, "1968").starts_with("That recovers 1968.")
  expect progress(tab)[1] == "17 of 60 years recovered"
}

test "photographs can recover all sixty years, but the last door waits for the sixth sign" {
  set_time_limit(120s)
  road = Highway(979)
  tab = resume(road, road.places().filter(place => place != road.place_of(:homecoming)))
  for year in 1983..=1989 {
    clip_photograph(tab, road, year)
    expect try_year(tab, "{year}").starts_with("That recovers {year}.")
  }

  tab.click("Family")
  expect progress(tab)[1] == "60 of 60 years recovered" and tab.is_visible("5 of 6 places found")
  expect tab.has_text(css(".lead"), "A Christmas card") and tab.count(css(".ending")) == 0
  read_sign(tab, 8, "Top coat", "atlas salvage")
  expect tab.is_visible("Knock on the door")
}

test "a photograph keeps its year and verdict while she turns the pages, and the next has neither" {
  road = Highway(54)
  tab = set_out()
  clip_photograph(tab, road, 1972)
  answer = try_year(tab, "1950")
  for page in ["Directory", "Chart"] { tab.click(page) }

  clip_photograph(tab, road, 1972)
  expect tab.value("Year of the photograph") == "1950" and year_verdict(tab) == answer
  expect tab.attribute(css(".ruler"), "style")?.contains("left: 34.16") == true
  clip_photograph(tab, road, 1939)
  expect tab.value("Year of the photograph") == ""
    and year_verdict(tab).starts_with("Find these roofs")
  expect tab.count(css(".ruler")) == 0
}

test "two tabs can each date a photograph, and one can overtake the other's verdict" {
  set_time_limit(60s)
  road = Highway(54)
  first = resume(road, road.places())
  second = set_out()
  clip_photograph(first, road, 1945)
  clip_photograph(second, road, 1946)
  _ = try_year(first, "1945")
  expect try_year(second, "1946") == "That recovers 1946. 2 of 10 photographs dated."

  for tab in [first, second] { clip_photograph(tab, road, 1972) }

  expect try_year(first, "1971").starts_with("No: ") and first.count(css(".refused")) == 1
  _ = try_year(second, "1972")
  expect year_verdict(first) == "That recovers 1972. 3 of 10 photographs dated."
  expect first.count(css(".refused")) == 0
}

test "another tab's highway unclips the photograph, even the last of a larger box" {
  set_time_limit(60s)
  tab = set_out()
  clip_photograph(tab, Highway(54), Highway(54).shoebox[9].year)
  _ = try_year(tab, "1950")
  other = set_out()
  for number in ["43", "54"] {
    take_highway(other, number)
    expect tab.count(css(".clipped, .ruler")) == 0 and tab.count(css(".mile")) == 10
  }
}
