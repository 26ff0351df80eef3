// Show me, and the replay that it plays.
import test_tabs { becomes_true, css, open_tab, wait }
import ../helpers/player {
  drawn_at, is_hinted, news, open_hurried, open_map, pull, pulls, square, stop_label,
}

with test_tabs

test "the recorded journey plays from the start, ignores clicks, and earns no stars" {
  set_time_limit(120s)
  tab = open_tab("/?map=2")
  tab.click(square("f6"))
  wait(200ms)
  tab.click("Show me")
  expect pulls(tab) == "0"
  tab.click(square("f6"))
  wait(15s)
  pull(tab, "a1")
  expect tab.texts(css(".verdict")) == ["The recorded journey takes 3 pulls."]
  expect tab.texts(css(".stop .count")) == ["2 aboard"] and tab.count(css(".lit")) == 0
  tab.click("Now you try")
  pull(tab, "e1 d6 b1")
  expect tab.count(css(".arrival .lit")) == 3
}

test "the replay cuts short the player's move, and marks each tile before it pulls it" {
  tab = open_tab("/?map=2")
  tab.click("Sound")
  tab.click(square("f6"))
  wait(200ms)
  expect tab.count(css(".shadow")) == 1
  tab.click("Show me")
  wait(500ms)
  expect tab.count(css(".shadow")) == 0 and drawn_at(tab, 40) == "translate(550.0 550.0)"
  expect is_hinted(tab, "e1") and pulls(tab) == "0"
  expect news(tab) == "This is the recorded journey."
  expect tab.count(css(".open")) == 0 and tab.is_disabled("Hint")
}

test "Undo and Start over each stop the replay" {
  tab = open_map(2)
  tab.click("Show me")
  expect becomes_true(10s, () => pulls(tab) == "2")
  (button, pulls_left) = each(("Undo", "1"), ("Start over", "0"))
  tab.click(button)
  wait(15s)
  expect pulls(tab) == pulls_left and tab.is_visible("Show me")
}

test "the player can stop the replay and take over" {
  tab = open_tab("/")
  tab.click("Show me")
  wait(1500ms)
  tab.click("Stop")
  wait(10s)
  expect pulls(tab) == "1" and drawn_at(tab, 9) == "translate(250.0 250.0)"
  pull(tab, "e5")
  expect tab.is_visible("All aboard!")
}

test "the replay doesn't follow the player to another map" {
  tab = open_tab("/")
  tab.click("Show me")
  wait(500ms)
  tab.click("Map 2, Round the Bend")
  wait(10s)
  expect pulls(tab) == "0" and tab.count(css(".hinted")) == 0 and tab.is_visible("Show me")
}

test "stopping the replay in its last move doesn't win the map" {
  tab = open_tab("/")
  tab.click("Show me")
  expect becomes_true(10s, () => pulls(tab) == "2")
  tab.click("Stop")
  expect tab.is_visible("Now you try") and news(tab) == "" and tab.count(css(".lit")) == 0
}

test "only watching the replay finishes nothing" {
  tab = open_hurried("/")
  tab.click("Show me")
  wait(20s)
  expect tab.is_visible("Now you try") and stop_label(tab) == "Map 1, First Light"
  expect tab.count(css("nav .finished")) == 0 and open_tab("/").address() == "/?map=1"
}

test "the replay stops at the workshop's door, and the player's own journey comes back after it" {
  tab = open_map(3)
  pull(tab, "g1")
  tab.click("Show me")
  wait(2s)
  tab.click("Make a map")
  wait(20s)
  tab.click("Map 3, The Wandering Platform")
  expect pulls(tab) == "1" and news(tab) == "The train is where you left it."
}
