// What the page tests do to the map, and read from it.
import test_tabs { BrowserTab, css, open_tab, wait }
import ../grid { Cell, all_cells }
import ../tile { Terrain }
import ./samples { cell }

// Makes a long game cheap to test. Without sound, it doesn't need a real browser. The tabs of one
// browser share that setting, so hurry only the first of them, or it's turned on again.
pub fn hurry(tab: BrowserTab) {
  tab.click("Sound")
  tab.set_frame_rate(4)
}

pub fn open_hurried(address: Str) -> BrowserTab {
  tab = open_tab(address)
  hurry(tab)
  tab
}

// Opens one of the twelve, hurried.
pub fn open_map(number: Int) -> BrowserTab { open_hurried("/?map={number}") }

pub fn id_of(at: Cell) -> Text { "square-{at.row * 7 + at.column}" }

pub fn square_at(at: Cell) -> Text { css("#{id_of(at)}") }

pub fn square(name: Str) -> Text { square_at(cell(name)) }

// What each square says is on it, in reading order.
pub fn square_labels(tab: BrowserTab) -> List<Text> {
  all_cells.map(at => tab.name_of(square_at(at)))
}

pub fn is_glowing(tab: BrowserTab, at: Cell) -> Bool { tab.count(css("#{id_of(at)}.open")) == 1 }

pub fn is_hinted(tab: BrowserTab, name: Str) -> Bool {
  tab.attribute(css(".hinted"), "id") == id_of(cell(name))
}

// Pulls each of the squares, such as "c2 e5", and lets the train come to rest.
pub fn pull(tab: BrowserTab, names: Str) {
  for name in names.words() {
    tab.click(square(name))
    wait(5s)
  }
}

pub fn news(tab: BrowserTab) -> Text { tab.texts(css(".news")).join("") }

pub fn pulls(tab: BrowserTab) -> Text { tab.texts(css("#pulls")).join("") }

pub fn best(tab: BrowserTab) -> Text? { tab.texts(css("#best")).first() }

// The label of the stop for the map that's open.
pub fn stop_label(tab: BrowserTab) -> Text { tab.name_of(css("nav [aria-current='page']")) }

pub fn says_helped(tab: BrowserTab) -> Bool { tab.has_text(css(".ticket"), "With help: no stars") }

// Whether the card is for a win with help in this many pulls, and lights no stars.
pub fn is_helped_win(tab: BrowserTab, count: Int) -> Bool {
  verdict = "{count} pulls, with help. Play it again on your own for stars."
  tab.texts(css(".arrival h2, .verdict")) == ["All aboard!", verdict]
    and tab.count(css(".arrival .lit")) == 0
}

// Where the tile that began at that position in reading order is drawn.
pub fn drawn_at(tab: BrowserTab, id: Int) -> Text? {
  tab.attribute(css("[data-tile='{id}']"), "transform")
}

pub fn engine_at(tab: BrowserTab) -> Text? { tab.attribute(css(".car.engine"), "transform") }

// The rows that show a padlock, counted from 1.
pub fn padlocked_rows(tab: BrowserTab) -> List<Int> {
  rows: List<Int> = [1, 2, 3, 4, 5, 6]
  rows.filter(row => tab.count(css(".held[transform^='translate(350 {row * 100 - 50})']")) == 1)
}

// Whether the element that `selector` matches holds a picture of this terrain.
pub fn is_drawn_as(tab: BrowserTab, selector: Str, terrain: Terrain) -> Bool {
  tab.count(css("{selector} {telltale(terrain)}")) > 0
}

// A part of a terrain's picture that no other terrain's has.
fn telltale(terrain: Terrain) -> Text {
  match terrain {
    :ground(:meadow) => ".tuft"
    :ground(:wood) => ".trunk"
    :ground(:pasture) => ".fence"
    :ground(:wheat) => ".wheat"
    :lake => ".water"
    :river => ".stream + .ripples:last-child"
    :bridge => ".parapet"
    :station(station, is_upright) =>
      ".{station.name} > [transform='rotate({if is_upright { -90 } else { 0 }})']"
    :track(:across) => track(0, "M-50 0 H50")
    :track(:upright) => track(90, "M-50 0 H50")
    :track(:crossing) => track(0, "M-50 0 H50 M0 -50 V50")
    :track(:north_east) => track(0, curve)
    :track(:south_east) => track(90, curve)
    :track(:south_west) => track(180, curve)
    :track(:north_west) => track(270, curve)
  }
}

const curve = "M0 -50 A50 50 0 0 0 50 0"

fn track(degrees: Int, bed: Str) -> Text {
  ".turf + .track[transform='rotate({degrees})'] > .ballast[d='{bed}']"
}

// The ticket's label, its title and its par.
pub fn heading(tab: BrowserTab) -> List<Text> { tab.texts(css(".ticket .label, .ticket h2, #par")) }

// Each square's label, and then for each row "1" if its arrow points west, or else "0".
pub fn labels_and_arrows(tab: BrowserTab) -> List<Text> {
  arrows = List.filled_by(6, row => {
    "{tab.count(css(".row-sign[transform='translate(350 {row * 100 + 50}) scale(1 1)']"))}"
  })

  square_labels(tab) + arrows
}
