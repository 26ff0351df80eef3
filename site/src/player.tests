// What the page tests do to the map, and read from it.
import test_tabs { BrowserTab, css, wait }
import ./sketch

pub fn square(name: Str) -> Text {
  cells = sketch.read_cells(name) else panic("{name} isn't a square")
  css("#square-{cells[0].index()}")
}

// Pulls each of the squares, such as "c2 e5", and lets the train come to rest.
pub fn pull(tab: BrowserTab, names: Str) {
  for name in names.words() {
    tab.click(square(name))
    wait(5s)
  }
}

pub fn news(tab: BrowserTab) -> Text { tab.texts(css(".news")).join("") }

pub fn pulls(tab: BrowserTab) -> Text { tab.texts(css("#pulls")).join("") }

// Where the tile that began at that place in reading order is drawn.
pub fn drawn_at(tab: BrowserTab, id: Int) -> Text? {
  tab.attribute(css("[data-tile='{id}']"), "transform")
}

pub fn engine_at(tab: BrowserTab) -> Text? { tab.attribute(css(".car.engine"), "transform") }

// Makes a long game cheap to test. Without sound, it doesn't need a real browser.
pub fn hurry(tab: BrowserTab) {
  tab.click("Sound")
  tab.set_frame_rate(4)
}
