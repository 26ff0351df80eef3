// What pointing at a tile shows.
import test_tabs { css, open_tab }
import ../helpers/player { is_drawn_as, is_glowing, open_map, pull, pulls, square }
import ../helpers/samples { cell }

with test_tabs

test "pointing at a tile shows where it would go, and what would slide" {
  tab = open_tab("/?map=6")
  tab.hover(square("b4"))
  expect tab.attribute(css(".ghost-track"), "transform") == "translate(250 450)"
  expect tab.attribute(css(".shove"), "transform") == "translate(100 384) scale(1 1)"
  expect tab.attribute(css(".filler"), "transform") == "translate(-29 350) scale(0.44)"
  tab.hover(square("f3"))
  expect tab.count(css(".shove")) == 1 and tab.count(css(".filler .tuft")) > 0
  expect tab.attribute(css(".shove"), "transform") == "translate(600 284) scale(-1 1)"
  tab.hover(square("e4"))
  expect tab.count(css(".shove")) == 4
  tab.hover(square("b1"))
  expect tab.count(css(".preview")) == 0 and pulls(tab) == "0"
}

test "the preview shows the pulled rails before the engine, and the ground there at the far end" {
  tab = open_tab("/?map=6")
  tab.hover(square("b4"))
  expect is_drawn_as(tab, ".ghost-track", :track(:north_west))
  expect is_drawn_as(tab, ".filler", :ground(:meadow))
  tab.hover(square("c6"))
  expect is_drawn_as(tab, ".ghost-track", :track(:south_west))
}

test "if the engine faces the pulled row, the filler is what will have slid before it" {
  tab = open_map(5)
  pull(tab, "g1 c2")
  expect tab.name_of(css(".site")) == "row 4, column 4: lake"
  tab.hover(square("f4"))
  expect is_drawn_as(tab, ".ghost-track", :track(:south_west))
  expect is_drawn_as(tab, ".filler", :ground(:meadow)) and not is_drawn_as(tab, ".filler", :lake)
  expect tab.count(css(".shove")) == 5
  pull(tab, "f4")
  expect tab.name_of(square("a4")) == "row 4, column 1: meadow"
}

test "nothing fills the far end if the new rails go there" {
  tab = open_map(10)
  pull(tab, "d3")
  tab.hover(square("g2"))
  expect tab.attribute(css(".ghost-track"), "transform") == "translate(50 150)"
  expect tab.count(css(".filler")) == 0 and tab.count(css(".shove")) == 6
}

test "the preview goes when the pointer leaves the map, and a finger doesn't bring it up" {
  tab = open_tab("/")
  tab.hover(square("c2"))
  expect tab.count(css(".preview")) == 1
  tab.hover(css(".ticket"))
  expect tab.count(css(".preview")) == 0
  tab.finger_down(square("e5"), 10.0, 10.0)
  expect tab.count(css(".preview")) == 0
}

test "a hint's pull is previewed, unless the player points at another" {
  tab = open_tab("/?map=3")
  tab.press("h")
  expect is_drawn_as(tab, ".ghost-track", :track(:south_west))
  tab.hover(square("g1"))
  expect is_drawn_as(tab, ".ghost-track", :track(:across))
}

test "the preview doesn't follow the player to another map" {
  tab = open_tab("/?map=1")
  tab.click("Map 2, Round the Bend")
  tab.focus(square("c2"))
  tab.back()
  expect is_glowing(tab, cell("c2")) and tab.count(css(".preview")) == 0
}

test "old track before the engine is covered, so that only the new tile shows there" {
  tab = open_tab("/?uncharted=4242")
  expect tab.name_of(css(".site")) == "row 4, column 5: straight from north to south"
  tab.press("h")
  expect is_drawn_as(tab, ".cleared + .ghost-track", :track(:south_east))
  expect tab.attribute(css(".cleared"), "transform") == "translate(450 350)"

  // Ground can't be mistaken for rails, so it still shows through.
  tab.visit("/?map=1")
  tab.press("h")
  expect tab.count(css(".ghost-track")) == 1 and tab.count(css(".cleared")) == 0
}
