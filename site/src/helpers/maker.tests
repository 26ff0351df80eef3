// What the page tests do in the workshop, and read from it.
import test_tabs { BrowserTab }
import ./player { open_hurried, square, square_labels }

// The palette's labels for two of its tiles.
pub const straight_label = "straight from west to east"
pub const alder_label = "Alder station, west to east"

pub fn open_workshop() -> BrowserTab {
  tab = open_hurried("/")
  tab.click("Make a map")
  tab
}

// Chooses that from the palette, and then each of the squares, such as "c1 e5".
pub fn draw(tab: BrowserTab, choice: Str, names: Str) {
  tab.click(choice)
  for name in names.words() { tab.click(square(name)) }
}

pub fn draw_little_map(tab: BrowserTab) {
  draw(tab, alder_label, "e3")
  draw(tab, straight_label, "c1 e5")
}

// The labels of the squares that aren't bare meadow.
pub fn drawn(tab: BrowserTab) -> List<Text> {
  square_labels(tab).filter(label => not label.ends_with(": meadow"))
}

pub const first_draft: List<Text> = [
  "row 3, column 1: straight from west to east, coach",
  "row 3, column 2: straight from west to east, engine facing east",
]
