// Working the page and reading it back, for any test that opens it.
import json
import test_tabs { BrowserTab, css, open_tab, wait }
import ./rules/highway { Highway }
import ./rules/sample_notes { having_read, index_of }
import ./rules/simulation { Place }

// Few frames are drawn, since a test has no need to watch the car move.
pub fn set_out() -> BrowserTab {
  tab = open_tab("/")
  tab.set_frame_rate(2)
  tab
}

// Starts on this highway, with these signs already read, and the photographs of these years dated.
pub fn resume(road: Highway, signs: [Place], dated: [Int] = []) -> BrowserTab {
  notes = having_read(road, signs, dated)
  tab = set_out()
  saved = "\{\"route\":{road.number},\"notebooks\":[[{road.number},{json.encode(notes)}]]\}"
  tab.store(:local, "glovebox", saved)
  tab.reload()
  tab
}

pub fn stop_at(tab: BrowserTab, mile: Int) {
  tab.click("Mile {mile}")
  wait(2s)
  tab.click("Stop and look")
  wait(2s)
}

// The letters in the boxes on the dashboard.
pub fn rubbing(tab: BrowserTab) -> Text {
  tab.texts(css(".rubbing span")).map(letter => if letter == "" { " " } else { letter }).join("")
}

pub fn guess(tab: BrowserTab, name: Str) {
  tab.type("Name on the sign", name)
  tab.press("enter")
}

pub fn verdict(tab: BrowserTab) -> Text { tab.texts(css(".sign [role=status]")).join("") }

pub fn read_sign(tab: BrowserTab, mile: Int, coat: Str, name: Str) {
  stop_at(tab, mile)
  tab.click(coat)
  guess(tab, name)
}

pub fn clip_photograph(tab: BrowserTab, road: Highway, year: Int) {
  tab.click("Shoebox")
  tab.click("Clip to the chart: No. {index_of(road, year) + 1}")
}

// Returns what she's told.
pub fn try_year(tab: BrowserTab, typed: Str) -> Text {
  tab.type("Year of the photograph", typed)
  tab.press("enter")
  tab.texts(css(".clipped [role=status]")).join("")
}

pub fn take_highway(tab: BrowserTab, number: Str) {
  tab.click("Another highway")
  tab.type("Highway number, from 1 to 999", number)
  tab.click("Drive there")
  wait(2s)
}

// Whether the elements of this kind are just those listed. It takes two reads, however many there
// are.
pub fn are_just(tab: BrowserTab, kind: Str, listed: [Text]) -> Bool {
  tab.count(css(kind)) == listed.size
    and (listed.is_empty() or tab.count(css(listed.join(","))) == listed.size)
}

pub fn is_in_sight(tab: BrowserTab, selector: Str, height: Int) -> Bool {
  (box, leaf) = (tab.bounding_box(css(selector)), tab.bounding_box(css(".leaf")))
  box.y >= max(leaf.y, 0.0) - 1.0
    and box.y + box.height <= min(leaf.y + leaf.height, F64(height)) + 1.0
}
