// Which map an address opens. A homemade map's address is in homemade.tests.
import test_tabs { css, open_tab, wait }
import ../helpers/maker { drawn, first_draft }
import ../helpers/player { hurry, is_helped_win, news, open_hurried, pull, pulls, square }
import ../helpers/saved { open_with_saved, progress_key }

with test_tabs

test "a later visit begins at the first unfinished map" {
  pull(open_tab("/"), "c2 e5")
  expect open_tab("/").address() == "/?map=2"
  expect open_tab("/?map=99").address() == "/?map=2"
}

test "a visit begins at the last map if only that is left, and at the first if none is" {
  (finished, address) = each((11, "/?map=12"), (12, "/?map=1"))
  best = List.filled_by(finished, index => "[{index + 1},9]").join(",")
  tab = open_with_saved(progress_key, "\{\"best\":[{best}]}")
  expect tab.address() == address and tab.count(css("nav .finished")) == finished
}

test "another tab's win doesn't take a player away from the map that they're on" {
  (idle, busy) = (open_hurried("/"), open_tab("/"))
  pull(idle, "c2")
  pull(busy, "c2 e5")
  expect idle.address() == "/?map=1" and pulls(idle) == "1"
}

test "an uncharted map can be shared by its address, and won" {
  set_time_limit(120s)
  tab = open_tab("/")
  tab.click("Uncharted")
  expect tab.address().starts_with("/?uncharted=")
  friend = open_tab(tab.address(), browser: "friend")
  expect friend.screen() == tab.screen()
  hurry(tab)
  while tab.is_enabled("Hint") {
    tab.click("Hint")
    tab.click(css(".hinted"))
    wait(8s)
  }

  expect tab.texts(css("#par")) == [pulls(tab)]
  expect is_helped_win(tab, pulls(tab).to_int() else 0) and tab.count(css("nav .finished")) == 0
  tab.click("A new map")
  expect tab.address() != friend.address() and pulls(tab) == "0"
}

// The page runs as JavaScript, and surveyor.tests has this same map from native code.
test "an uncharted address opens the map that it always has" {
  tab = open_tab("/?uncharted=1")
  expect tab.texts(css(".ticket h2")) == ["Otterford Downs"] and tab.texts(css("#par")) == ["6"]
  expect tab.texts(css(".ticket .label")) == ["Uncharted, no. 1"]
  expect tab.name_of(square("d2")) == "row 2, column 4: bridge"
  expect tab.name_of(square("g4")) == "row 4, column 7: Damson station, north to south, 2 waiting"
  hurry(tab)
  pull(tab, "a2 g1 b2 e3 g3 b4")
  expect tab.count(css(".arrival .lit")) == 3 and tab.is_visible("A new map")
  expect tab.count(css("nav .lit")) == 0
}

test "the workshop's address comes before an uncharted one, and that before a map's number" {
  tab = open_tab("/?map=3&uncharted=1")
  expect tab.address() == "/?uncharted=1" and tab.title() == "Otterford Downs · Borrowed Track"
  tab.visit("/?map=3&uncharted=x")
  expect tab.address() == "/?map=1"
  expect news(tab) == "Choose a glowing tile to lay it before the engine."
  tab.visit("/?map=3&workshop")
  expect tab.title() == "Workshop · Borrowed Track" and drawn(tab) == first_draft
}
