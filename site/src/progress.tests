import test_tabs { css, open_tab, wait }
import ./player { news, pull, pulls, square }

with test_tabs

test "finishing at par earns three stars, and leads on to the next map" {
  tab = open_tab("/")
  pull(tab, "c2 e5")
  expect tab.texts(css(".verdict")) == ["2 pulls, and it can't be done in fewer."]
  expect tab.count(css(".arrival .lit")) == 3
  tab.click("Next map")
  expect tab.address() == "/?map=2" and tab.texts(css(".ticket h2")) == ["Round the Bend"]
  expect pulls(tab) == "0" and tab.is_disabled("Undo") and tab.count(css(".arrival")) == 0
  expect tab.is_visible("Map 1, First Light, 3 of 3 stars")
  tab.back()
  expect tab.texts(css(".ticket h2")) == ["First Light"] and tab.texts(css("#best")) == ["2"]
}

test "a longer journey earns fewer stars, and never replaces a better one" {
  tab = open_tab("/?map=3")
  pull(tab, "e3 g1 b6 e2")
  expect tab.texts(css(".verdict")) == ["4 pulls. It can be done in 3."]
  expect tab.count(css(".arrival .lit")) == 2 and tab.texts(css("#best")) == ["4"]
  tab.click("Play it again")
  pull(tab, "e3 b6 e6")
  tab.click("Play it again")
  pull(tab, "e3 g1 b6 e2")
  expect tab.texts(css("#best")) == ["3"]
  expect tab.is_visible("Map 3, The Wandering Platform, 3 of 3 stars")
}

test "a later visit begins at the first unfinished map" {
  pull(open_tab("/"), "c2 e5")
  expect open_tab("/").address() == "/?map=2"
  expect open_tab("/?map=99").address() == "/?map=2"
}

test "a win counts even if the player leaves before the train gets in" {
  tab = open_tab("/")
  pull(tab, "c2")
  tab.click(square("e5"))
  wait(200ms)
  tab.click("Map 4, Second Hand")
  wait(5s)
  expect tab.count(css(".arrival")) == 0 and tab.texts(css("#par")) == ["5"]
  expect news(tab) == "Choose a glowing tile to lay it before the engine."
  expect tab.is_visible("Map 1, First Light, 3 of 3 stars")
}
