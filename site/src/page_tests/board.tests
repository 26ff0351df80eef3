// How the map is drawn and labeled.
import test_tabs { css, open_tab }
import ../atlas
import ../helpers/player {
  is_drawn_as, is_glowing, news, open_map, padlocked_rows, pull, pulls, square,
}
import ../helpers/samples { cell }

with test_tabs

test "the first map shows what can be pulled, and where it will go" {
  tab = open_tab("/")
  expect tab.count(css(".tile")) == 42 and tab.count(css(".car")) == 2
  expect tab.count(css(".open")) == 2
  expect is_glowing(tab, cell("c2")) and is_glowing(tab, cell("e5"))
  expect tab.attribute(css(".site"), "aria-label") == "row 3, column 3: meadow"
  expect tab.attribute(css(".held"), "transform") == "translate(350 250) scale(1 1)"
  expect tab.texts(css(".stop .count")) == ["2 waiting"]
  expect pulls(tab) == "0" and tab.texts(css("#par")) == ["2"]
}

test "each square says what's on it" {
  tab = open_tab("/")
  expect tab.attribute(square("b3"), "aria-label")
    == "row 3, column 2: straight from west to east, engine facing east"
  expect tab.attribute(square("f3"), "aria-label")
    == "row 3, column 6: Alder station, west to east, 2 waiting"
  expect tab.attribute(square("c2"), "aria-label")
    == "row 2, column 3: straight from west to east, can be pulled"
}

test "the map's rails and stations are drawn the way that they run" {
  tab = open_tab("/?map=6")
  expect tab.attribute(css("[data-tile='22'] .track"), "transform") == "rotate(270)"
  expect tab.attribute(css("[data-tile='21'] .alder > :first-child"), "transform") == "rotate(-90)"
  expect tab.count(css("[data-tile='23'] .bramble .traveler")) == 3
  expect tab.count(css(".row-sign[transform$='scale(-1 1)']")) == 3
  pull(tab, "b4")
  expect news(tab) == "The train ran 4 tiles and called at Bramble."
  expect tab.texts(css(".stop .count")) == ["2 waiting", "3 aboard"]
  expect tab.count(css(".rider.bramble")) == 3 and tab.count(css(".rider")) == 3
  expect tab.attribute(css(".held"), "transform") == "translate(350 250) scale(1 1)"
}

test "a row keeps its padlock until the last coach has left it" {
  tab = open_map(7)
  expect padlocked_rows(tab) == [6]
  pull(tab, "e5 b3")
  expect padlocked_rows(tab) == [4, 5, 6]
  pull(tab, "e1")
  expect padlocked_rows(tab) == [3, 4, 5]
}

test "every tile of every map is drawn as what it is, and every arrow the way that its row slides" {
  set_time_limit(120s)
  number = each(1..=12)
  land = atlas.chapters[number - 1].puzzle().start.land
  tab = open_tab("/?map={number}")
  for tile in land.tiles {
    expect is_drawn_as(tab, "[data-tile='{tile.id}']", tile.terrain)
  }

  for row, drift in land.drifts {
    transform = "translate(350 {row * 100 + 50}) scale({if drift == :west { 1 } else { -1 }} 1)"
    expect tab.count(css(".row-sign[transform='{transform}']")) == 1
  }
}
