import test_tabs { css, wait }
import ./helpers/player {
  best, is_helped_win, news, open_hurried, open_map, pull, says_helped, stop_label,
}

with test_tabs

test "making the replay's last pull again leaves the player's own best and stars" {
  tab = open_map(3)
  pull(tab, "e3 g1 b6 e2")
  tab.click("Show me")
  wait(20s)
  tab.click("Undo")
  pull(tab, "e6")
  expect is_helped_win(tab, 3) and best(tab) == "4"
  expect stop_label(tab) == "Map 3, The Wandering Platform, 2 of 3 stars"
  expect tab.texts(css(".arrival .choices > *")) == ["Next map", "Play it again"]
  tab.click("Play it again")
  pull(tab, "e3 b6 e6")
  expect tab.count(css(".arrival .lit")) == 3 and best(tab) == "3"
}

test "a hint that finds no way to finish costs nothing" {
  tab = open_map(2)
  pull(tab, "f6")
  tab.click("Hint")
  expect news(tab) == "There's no way to finish from here within 4 pulls. Undo one, and ask again."
  tab.click("Undo")
  pull(tab, "e1 d6 b1")
  expect tab.count(css(".arrival .lit")) == 3 and best(tab) == "3"
}

test "Start over is offered after a hint, even before a pull, and begins a journey without help" {
  tab = open_map(2)
  expect tab.is_disabled("Start over")
  tab.click("Hint")
  expect tab.is_disabled("Undo")
  tab.click("Start over")
  expect tab.is_disabled("Start over")
  pull(tab, "e1 d6 b1")
  expect tab.count(css(".arrival .lit")) == 3
}

test "a game that's taken over from the replay is helped, even before the replay's first pull" {
  tab = open_map(2)
  tab.click("Show me")
  tab.click("Stop")
  expect tab.is_enabled("Start over")
  pull(tab, "e1 d6 b1")
  expect is_helped_win(tab, 3) and best(tab) is none
}

test "Undo doesn't take back a hint, from before a win or after one" {
  tab = open_map(2)
  pull(tab, "e1")
  tab.click("Hint")
  tab.click("Undo")
  pull(tab, "e1 d6 b1")
  expect is_helped_win(tab, 3)
  tab.click("Undo")
  pull(tab, "b1")
  expect is_helped_win(tab, 3) and best(tab) is none
}

test "the ticket says when the player's own journey is helped, on an uncharted map too" {
  tab = open_hurried(each("/", "/?uncharted=1"))
  tab.click("Show me")
  expect not says_helped(tab)
  tab.click("Start over")
  tab.click("Hint")
  expect says_helped(tab)
  tab.reload()
  expect says_helped(tab)
  tab.click("Show me")
  expect says_helped(tab)
  tab.click("Start over")
  expect not says_helped(tab)
}
