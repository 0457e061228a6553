import test_tabs { BrowserTab, css }
import ./helpers { read_sign, set_out, take_highway }

with test_tabs

fn shield(tab: BrowserTab) -> Text? { tab.attribute(css(".shield"), "aria-label") }

test "each highway has its own notes" {
  tab = set_out()
  read_sign(tab, 3, "Oldest coat", "mirage lodge")
  tab.click("Relight 1960")
  take_highway(tab, "7")
  expect shield(tab) == "Highway 7" and tab.is_visible("Whose motel was it?")
  expect tab.is_disabled("West") and tab.count(css(".route .read")) == 0
  tab.reload()
  expect shield(tab) == "Highway 7"
  take_highway(tab, "54")
  expect tab.is_visible("The Haddad family")
}

test "a number that's no highway goes nowhere" {
  tab = set_out()
  tab.click("Another highway")
  for typed in ["", "0", "1000", "sixty"] {
    tab.type("Highway number, from 1 to 999", "12")
    tab.type("Highway number, from 1 to 999", typed)
    expect tab.is_disabled("Drive there")
  }

  tab.click("Stay here")
  expect shield(tab) == "Highway 54"
  tab.click("Another highway")
  tab.click("Surprise me")
  expect shield(tab) != "Highway 54"
}

test "a tab that's deep in a wall follows another tab to a highway with fewer coats" {
  (reader, driver) = (set_out(), set_out())
  read_sign(reader, 4, "Oldest coat", "no such place")
  take_highway(driver, "8")
  expect shield(reader) == "Highway 8" and not reader.screen().contains("NO SUCH PLACE")
  expect reader.count(css(".coats [aria-pressed=true]")) == 1
}

test "notes that can't be read are set aside" {
  tab = set_out()
  tab.store(:local, "glovebox", `{"route": 5000, "notebooks": 3}`)
  tab.reload()
  expect shield(tab) == "Highway 54" and tab.is_visible("Whose motel was it?")
}
