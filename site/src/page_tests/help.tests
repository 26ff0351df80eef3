// What makes a journey helped, how long it stays so, and what that costs.
import test_tabs { css, open_tab, wait }
import ../helpers/player {
  best, hurry, is_helped_win, is_hinted, news, open_hurried, open_map, pull, pulls, says_helped,
  square, stop_label,
}
import ../helpers/saved { open_with_saved, progress_key }

with test_tabs

test "making the replay's last pull again leaves the player's own best and stars" {
  tab = open_map(3)
  pull(tab, "e3 g1 b6 e2")
  tab.click("Show me")
  wait(20s)
  tab.click("Undo")
  pull(tab, "e6")
  expect is_helped_win(tab, 3) and best(tab) == "4"
  expect stop_label(tab) == "Map 3, The Wandering Platform, 2 of 3 stars"
  expect tab.texts(css(".arrival .choices > *")) == ["Next map", "Play it again"]
  tab.click("Play it again")
  pull(tab, "e3 b6 e6")
  expect tab.count(css(".arrival .lit")) == 3 and best(tab) == "3"
}

test "a hint that finds no way to finish costs nothing" {
  tab = open_map(2)
  pull(tab, "f6")
  tab.click("Hint")
  expect news(tab) == "There's no way to finish from here within 4 pulls. Undo one, and ask again."
  tab.click("Undo")
  pull(tab, "e1 d6 b1")
  expect tab.count(css(".arrival .lit")) == 3 and best(tab) == "3"
}

test "Start over is offered after a hint, even before a pull, and begins a journey without help" {
  tab = open_map(2)
  expect tab.is_disabled("Start over")
  tab.click("Hint")
  expect tab.is_disabled("Undo")
  tab.click("Start over")
  expect tab.is_disabled("Start over")
  pull(tab, "e1 d6 b1")
  expect tab.count(css(".arrival .lit")) == 3
}

test "a game that's taken over from the replay is helped, even before the replay's first pull" {
  tab = open_map(2)
  tab.click("Show me")
  tab.click("Stop")
  expect tab.is_enabled("Start over")
  pull(tab, "e1 d6 b1")
  expect is_helped_win(tab, 3) and best(tab) is none
}

test "Undo doesn't take back a hint, from before a win or after one" {
  tab = open_map(2)
  pull(tab, "e1")
  tab.click("Hint")
  tab.click("Undo")
  pull(tab, "e1 d6 b1")
  expect is_helped_win(tab, 3)
  tab.click("Undo")
  pull(tab, "b1")
  expect is_helped_win(tab, 3) and best(tab) is none
}

test "the ticket says when the player's own journey is helped, on an uncharted map too" {
  tab = open_hurried(each("/", "/?uncharted=1"))
  tab.click("Show me")
  expect not says_helped(tab)
  tab.click("Start over")
  tab.click("Hint")
  expect says_helped(tab)
  tab.reload()
  expect says_helped(tab)
  tab.click("Show me")
  expect says_helped(tab)
  tab.click("Start over")
  expect not says_helped(tab)
}

test "a win with help finishes the map without a best, and a later win can still earn one" {
  tab = open_hurried("/")
  tab.click("Hint")
  expect is_hinted(tab, "c2")
  expect says_helped(tab) and tab.is_enabled("Start over")
  pull(tab, "c2 e5")
  expect tab.count(css("#best, .lit")) == 0 and tab.count(css("nav .finished")) == 1
  expect stop_label(tab) == "Map 1, First Light, finished with help"
  expect open_tab("/").address() == "/?map=2"
  tab.reload()
  expect stop_label(tab) == "Map 1, First Light, finished with help"
  tab.visit("/")
  expect tab.address() == "/?map=2" and stop_label(tab) == "Map 2, Round the Bend"
  tab.visit("/?map=1")
  pull(tab, "c2 e5")
  expect stop_label(tab) == "Map 1, First Light, 3 of 3 stars" and tab.texts(css("#best")) == ["2"]
}

test "a win with help doesn't replace a best that's below par, or make it count" {
  tab = open_with_saved(progress_key, `{"best":[[1,-5]]}`)
  hurry(tab)
  tab.click("Hint")
  pull(tab, "c2 e5")
  expect tab.count(css("#best, .lit")) == 0
  expect stop_label(tab) == "Map 1, First Light, finished with help"
}

test "a journey stays helped at its start, through a reload and a look at another map" {
  tab = open_map(2)
  pull(tab, "e1")
  tab.click("Hint")
  expect is_hinted(tab, "d6")
  tab.click("Undo")
  tab.reload()
  tab.set_frame_rate(4)
  tab.click("Map 1, First Light")
  expect tab.is_disabled("Start over")
  tab.back()
  expect pulls(tab) == "0" and tab.is_enabled("Start over")
  pull(tab, "e1 d6 b1")
  expect is_helped_win(tab, 3) and best(tab) is none
}

test "the journey that Show me set aside comes back as helped as it was, and no more" {
  has_hint = each(false, true)
  tab = open_map(3)
  pull(tab, "e3")
  if has_hint { tab.click("Hint") }
  tab.click("Show me")
  wait(20s)
  tab.click("Back to my journey")
  expect pulls(tab) == "1" and tab.count(css("nav .finished")) == 0
  pull(tab, "b6 e6")
  expect is_helped_win(tab, 3) == has_hint
  expect tab.count(css(".arrival .lit")) == if has_hint { 0 } else { 3 }
}

test "there's a way back to a helped journey that has no pulls, even if it can't be written" {
  tab = open_hurried("/")
  tab.set_storage_full(each(false, true))
  tab.click("Hint")
  tab.click("Show me")
  tab.click("Back to my journey")
  pull(tab, "c2 e5")
  expect is_helped_win(tab, 2)
}

test "a hint in the replay's game leaves the player's own journey alone" {
  tab = open_hurried("/")
  pull(tab, "e5")
  tab.click("Show me")
  tab.click("Stop")
  tab.click("Hint")
  tab.click("Back to my journey")
  pull(tab, "c2")
  expect tab.count(css(".arrival .lit")) == 3
}

test "two tabs on one map each keep their own help, and the last to act is saved with its own" {
  tabs = [open_hurried("/"), open_tab("/")]
  tabs[0].click("Hint")
  last = each(0, 1)
  pull(tabs[1 - last], "c2")
  pull(tabs[last], "c2")
  later = open_tab("/")
  for tab in [tabs[0], tabs[1], later] { tab.click(square("e5")) }
  wait(5s)
  expect is_helped_win(tabs[0], 2) and tabs[1].count(css(".arrival .lit")) == 3
  expect is_helped_win(later, 2) == (last == 0) and later.count(css(".arrival")) == 1
}

test "a journey comes back helped after a hint, whether that was before Start over or since" {
  tab = open_map(3)
  pull(tab, "e3 b6")
  for key in each(["h", "r", "z"], ["r", "h", "z"]) { tab.press(key) }
  expect pulls(tab) == "2" and says_helped(tab) and tab.count(css(".hinted")) == 0
  if each(false, true) { tab.reload() }
  pull(tab, "e6")
  expect is_helped_win(tab, 3) and best(tab) is none
}
