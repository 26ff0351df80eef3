import test_tabs { css, open_tab, wait }
import ./helpers/player { drawn_at, engine_at, is_glowing, news, pull, pulls, square }
import ./helpers/samples { cell }

with test_tabs

test "the first map shows what can be pulled, and where it will go" {
  tab = open_tab("/")
  expect tab.count(css(".tile")) == 42 and tab.count(css(".car")) == 2
  expect tab.count(css(".open")) == 2
  expect is_glowing(tab, cell("c2")) and is_glowing(tab, cell("e5"))
  expect tab.attribute(css(".site"), "aria-label") == "row 3, column 3: meadow"
  expect tab.attribute(css(".held"), "transform") == "translate(350 250) scale(1 1)"
  expect tab.texts(css(".stop .count")) == ["2 waiting"]
  expect pulls(tab) == "0" and tab.texts(css("#par")) == ["2"]
}

test "a pull lays the tile, slides its row, fills the far end and moves the train" {
  tab = open_tab("/")
  pull(tab, "e5")
  expect drawn_at(tab, 32) == "translate(250.0 250.0)"
  expect drawn_at(tab, 31) == "translate(350.0 450.0)"
  expect drawn_at(tab, 33) == "translate(450.0 450.0)"
  expect drawn_at(tab, 34) == "translate(550.0 450.0)"
  expect drawn_at(tab, 16) == "translate(650.0 450.0)"
  expect engine_at(tab) == "translate(350.0 250.0) rotate(0.0)"
  expect pulls(tab) == "1" and news(tab) == "The train ran 2 tiles."
}

test "the passengers leave their platform for the coach" {
  tab = open_tab("/")
  expect tab.count(css(".rider")) == 0 and tab.count(css(".station.served")) == 0
  pull(tab, "e5 c2")
  expect tab.count(css(".rider.alder")) == 2 and tab.count(css(".station.served")) == 1
  expect tab.texts(css(".stop .count")) == ["2 aboard"]
  expect news(tab) == "Everyone is aboard!"
}

test "a tile that can't be pulled says why, and costs nothing" {
  tab = open_tab("/")
  pull(tab, "d1")
  expect news(tab) == "Those rails wouldn't join. The next tile needs a rail on its west side."
  pull(tab, "d3")
  expect news(tab) == "The train is on that row, so it can't slide."
  pull(tab, "f3")
  expect news(tab) == "You can't borrow Alder station. Only loose track comes out."
  expect pulls(tab) == "0" and tab.is_disabled("Undo")
}

test "Undo takes back one pull, and Start over all of them" {
  tab = open_tab("/")
  pull(tab, "e5 c2")
  tab.click("Undo")
  expect pulls(tab) == "1" and tab.texts(css(".stop .count")) == ["2 waiting"]
  expect drawn_at(tab, 9) == "translate(250.0 150.0)"
  pull(tab, "c2")
  tab.click("Start over")
  expect pulls(tab) == "0" and tab.is_disabled("Undo")
  expect drawn_at(tab, 32) == "translate(450.0 450.0)"
  expect engine_at(tab) == "translate(150.0 250.0) rotate(0.0)"
}

test "each square says what's on it" {
  tab = open_tab("/")
  expect tab.attribute(square("b3"), "aria-label")
    == "row 3, column 2: straight from west to east, engine facing east"
  expect tab.attribute(square("f3"), "aria-label")
    == "row 3, column 6: Alder station, west to east, 2 waiting"
  expect tab.attribute(square("c2"), "aria-label")
    == "row 2, column 3: straight from west to east, can be pulled"
}

test "a second click is ignored while the first is playing out" {
  tab = open_tab("/")
  tab.click(square("e5"))
  wait(300ms)
  expect tab.count(css(".shadow")) == 1 and tab.count(css(".open")) == 0
  tab.click(square("c2"))
  wait(5s)
  expect pulls(tab) == "1" and tab.count(css(".shadow")) == 0
}

test "Undo in the middle of a move puts everything back, and play goes on" {
  tab = open_tab("/")
  tab.click(square("e5"))
  wait(300ms)
  tab.click("Undo")
  expect drawn_at(tab, 32) == "translate(450.0 450.0)"
  wait(5s)
  expect news(tab) == "That pull is taken back." and pulls(tab) == "0"
  expect engine_at(tab) == "translate(150.0 250.0) rotate(0.0)"
  pull(tab, "c2")
  expect pulls(tab) == "1"
}

test "passengers wait until the train gets to them" {
  tab = open_tab("/")
  pull(tab, "e5")
  tab.click(square("c2"))
  wait(1s)
  expect tab.texts(css(".stop .count")) == ["2 waiting"]
  wait(1s)
  expect tab.texts(css(".stop .count")) == ["2 aboard"]
}

test "a dead end is explained, and Undo is urged" {
  tab = open_tab("/?map=2")
  pull(tab, "f6 e1 d2")
  expect tab.count(css(".urged")) == 0
  pull(tab, "d2")
  expect news(tab)
    == "The train ran 1 tile. It has come to the edge of the map. Undo a pull, or start over."
  expect tab.texts(css(".urged")) == ["Undo"] and tab.count(css(".open")) == 0
}

test "pointing at a tile shows where it would go, and what would slide" {
  tab = open_tab("/?map=6")
  tab.hover(square("b4"))
  expect tab.attribute(css(".ghost-track"), "transform") == "translate(250 450)"
  expect tab.attribute(css(".shove"), "transform") == "translate(100 384) scale(1 1)"
  expect tab.attribute(css(".filler"), "transform") == "translate(-29 350) scale(0.44)"
  tab.hover(square("f3"))
  expect tab.count(css(".shove")) == 1 and tab.count(css(".filler .tuft")) > 0
  expect tab.attribute(css(".shove"), "transform") == "translate(600 284) scale(-1 1)"
  tab.hover(square("e4"))
  expect tab.count(css(".shove")) == 4
  tab.hover(square("b1"))
  expect tab.count(css(".preview")) == 0 and pulls(tab) == "0"
}

test "the map's rails and stations are drawn the way that they run" {
  tab = open_tab("/?map=6")
  expect tab.attribute(css("[data-tile='22'] .track"), "transform") == "rotate(270)"
  expect tab.attribute(css("[data-tile='21'] .alder > :first-child"), "transform") == "rotate(-90)"
  expect tab.count(css("[data-tile='23'] .bramble .traveler")) == 3
  expect tab.count(css(".row-sign[transform$='scale(-1 1)']")) == 3
  pull(tab, "b4")
  expect news(tab) == "The train ran 4 tiles and called at Bramble."
  expect tab.texts(css(".stop .count")) == ["2 waiting", "3 aboard"]
  expect tab.count(css(".rider.bramble")) == 3 and tab.count(css(".rider")) == 3
  expect tab.attribute(css(".held"), "transform") == "translate(350 250) scale(1 1)"
}

test "with reduced motion, a double click doesn't also pull the tile that slides under it" {
  tab = open_tab("/?map=2")
  tab.set_reduced_motion(true)
  tab.double_click(square("d2"))
  expect pulls(tab) == "1"
}
