// Working the page and reading it back, for any test that opens it.
import json
import test_tabs { BrowserTab, css, open_tab, wait }
import ./rules/highway { Highway }
import ./rules/sample_notes { having_read, index_of }
import ./rules/simulation { Place }

// Few frames are drawn, since a test has no need to watch the car move.
pub fn set_out() -> BrowserTab {
  tab = open_tab("/")
  tab.set_frame_rate(2)
  tab
}

// Starts on this highway, with these signs already read, and the photographs of these years dated.
pub fn resume(road: Highway, signs: [Place], dated: [Int] = []) -> BrowserTab {
  notes = having_read(road, signs, dated)
  tab = set_out()
  saved = "\{\"route\":{road.number},\"notebooks\":[[{road.number},{json.encode(notes)}]]\}"
  tab.store(:local, "glovebox", saved)
  tab.reload()
  tab
}

pub fn stop_at(tab: BrowserTab, mile: Int) {
  tab.click("Mile {mile}")
  wait(2s)
  tab.click("Stop and look")
  wait(2s)
}

pub fn guess(tab: BrowserTab, name: Str) {
  tab.type("Name on the sign", name)
  tab.press("enter")
}

pub fn read_sign(tab: BrowserTab, mile: Int, coat: Str, name: Str) {
  stop_at(tab, mile)
  tab.click(coat)
  guess(tab, name)
}

pub fn clip_photograph(tab: BrowserTab, road: Highway, year: Int) {
  tab.click("Shoebox")
  tab.click("Clip to the chart: No. {index_of(road, year) + 1}")
}

// Returns what she's told.
pub fn try_year(tab: BrowserTab, typed: Str) -> Text {
  tab.type("Year of the photograph", typed)
  tab.press("enter")
  year_verdict(tab)
}

pub fn take_highway(tab: BrowserTab, number: Str) {
  tab.click("Another highway")
  tab.type("Highway number, from 1 to 999", number)
  tab.click("Drive there")
  wait(2s)
}

pub fn mile_on_map(tab: BrowserTab) -> Text? {
  tab.attribute(css("[aria-current=location]"), "aria-label")
}

// The dashboard's heading. It's empty at a wall or at night, when she isn't in the car.
pub fn mile_in_car(tab: BrowserTab) -> Text { text_of(tab, ".wheel h2") }

// How many signs she has read, and how many years she has recovered.
pub fn progress(tab: BrowserTab) -> List<Text> { tab.texts(css(".progress p span")) }

pub fn relit_year(tab: BrowserTab) -> Text { text_of(tab, ".relighting h2") }

pub fn chosen_coat(tab: BrowserTab) -> Text { text_of(tab, ".coats [aria-pressed=true]") }

// The letters in the boxes on the dashboard.
pub fn rubbing(tab: BrowserTab) -> Text {
  tab.texts(css(".rubbing span")).map(letter => if letter == "" { " " } else { letter }).join("")
}

pub fn verdict(tab: BrowserTab) -> Text { text_of(tab, ".sign [role=status]") }

pub fn year_verdict(tab: BrowserTab) -> Text { text_of(tab, ".clipped [role=status]") }

fn text_of(tab: BrowserTab, selector: Str) -> Text { tab.texts(css(selector)).join("") }

// Whether the elements of this kind are just those listed. It takes two reads, however many there
// are.
pub fn are_just(tab: BrowserTab, kind: Str, listed: [Text]) -> Bool {
  tab.count(css(kind)) == listed.size
    and (listed.is_empty() or tab.count(css(listed.join(","))) == listed.size)
}

// Whether all of a sign is in the picture. By default, it's the one that she's reading.
pub fn shows_whole(tab: BrowserTab, selector: Str = ".studied .ground") -> Bool {
  (sign, frame) = (tab.bounding_box(css(selector)), tab.bounding_box(css(".windshield")))
  frame.x <= sign.x
    and sign.x + sign.width <= frame.x + frame.width
    and frame.y <= sign.y
    and sign.y + sign.height <= frame.y + frame.height
}

// Whether all of this part of the notebook shows, in a window of this height.
pub fn is_in_sight(tab: BrowserTab, selector: Str, height: Int) -> Bool {
  (box, leaf) = (tab.bounding_box(css(selector)), tab.bounding_box(css(".leaf")))
  box.y >= max(leaf.y, 0.0) - 1.0
    and box.y + box.height <= min(leaf.y + leaf.height, F64(height)) + 1.0
}
