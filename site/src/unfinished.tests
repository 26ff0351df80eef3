import test_tabs { css, open_tab, wait }
import ./helpers/player {
  best, hurry, is_helped_win, is_hinted, news, open_hurried, open_map, pull, pulls, square,
}
import ./helpers/saved { journeys_key, open_with_saved }

with test_tabs

test "a pull is kept though the train is still moving, and the journey can go on to win" {
  tab = open_hurried("/")
  tab.click(square("c2"))
  expect tab.stored(:local, journeys_key)
    == `{"journeys":[[{"chapter":1},[{"row":1,"column":2}]]],"helped":[]}`
  tab.visit("/")
  expect pulls(tab) == "1" and news(tab) == "The train is where you left it."
  pull(tab, "e5")
  expect tab.texts(css("#best")) == ["2"]
}

test "nothing is kept of a journey that's won, undone or started over" {
  tab = open_hurried("/")
  pull(tab, "c2")
  tab.click(each(square("e5"), "Undo", "Start over"))
  tab.reload()
  expect pulls(tab) == "0" and tab.stored(:local, journeys_key) == `{"journeys":[],"helped":[]}`
}

test "a journey that was left at a dead end says so again" {
  tab = open_map(2)
  pull(tab, "f6 e1 d2 d2")
  tab.reload()
  expect news(tab)
    == "The train is where you left it. It has come to the edge of the map. Undo a pull, or start over."
}

test "the way back from the replay is offered only while there's a journey to go back to" {
  tab = open_map(3)
  tab.click("Show me")
  expect not tab.is_visible("Back to my journey")
  tab.click("Stop")
  pull(tab, "g1")
  expect not tab.is_visible("Back to my journey")
  tab.click("Show me")
  wait(1500ms)
  tab.click("Stop")
  expect tab.is_visible("Back to my journey")

  // Taking over makes the replay's journey the player's own.
  pull(tab, "b6")
  expect not tab.is_visible("Back to my journey")
  tab.reload()
  expect pulls(tab) == "2"
}

test "tabs that play at once keep their own games, and the last move on each map is saved" {
  tabs = [open_map(3), open_tab("/?map=3"), open_tab("/?map=2")]
  pull(tabs[0], "e3")
  for place, name in ["g1", "g1", "e1"] { tabs[place].click(square(name)) }
  wait(5s)
  expect tabs.map(tab => pulls(tab)) == ["2", "1", "1"]
  for tab in tabs { tab.reload() }
  expect tabs.map(tab => pulls(tab)) == ["1", "1", "1"]
}

test "a saved journey goes only as far as the rules allow, and a damaged one nowhere" {
  (text, count) = each(
    (saved_on_first_map(`{"row":1,"column":2},{"row":0,"column":0},{"row":4,"column":4}`), "1"),
    (saved_on_first_map(`{"row":9,"column":2}`), "0"),
    (Text("not JSON"), "0"),
  )
  tab = open_with_saved(journeys_key, text)
  expect pulls(tab) == count and tab.count(css(".arrival")) == 0
}

test "a journey outlasts a look at another map even if it can't be written" {
  tab = open_hurried("/")
  tab.set_storage_full(true)
  pull(tab, "c2")
  tab.click("Map 2, Round the Bend")
  tab.back()
  expect pulls(tab) == "1"
}

test "a journey stays helped at its start, through a reload and a look at another map" {
  tab = open_map(2)
  pull(tab, "e1")
  tab.click("Hint")
  expect is_hinted(tab, "d6")
  tab.click("Undo")
  tab.reload()
  tab.set_frame_rate(4)
  tab.click("Map 1, First Light")
  expect tab.is_disabled("Start over")
  tab.back()
  expect pulls(tab) == "0" and tab.is_enabled("Start over")
  pull(tab, "e1 d6 b1")
  expect is_helped_win(tab, 3) and best(tab) is none
}

test "the journey that Show me set aside comes back as helped as it was, and no more" {
  has_hint = each(false, true)
  tab = open_map(3)
  pull(tab, "e3")
  if has_hint { tab.click("Hint") }
  tab.click("Show me")
  wait(20s)
  tab.click("Back to my journey")
  expect pulls(tab) == "1" and tab.count(css("nav .finished")) == 0
  pull(tab, "b6 e6")
  expect is_helped_win(tab, 3) == has_hint
  expect tab.count(css(".arrival .lit")) == if has_hint { 0 } else { 3 }
}

test "there's a way back to a helped journey that has no pulls, even if it can't be written" {
  tab = open_hurried("/")
  tab.set_storage_full(each(false, true))
  tab.click("Hint")
  tab.click("Show me")
  tab.click("Back to my journey")
  pull(tab, "c2 e5")
  expect is_helped_win(tab, 2)
}

test "a hint in the replay's game leaves the player's own journey alone" {
  tab = open_hurried("/")
  pull(tab, "e5")
  tab.click("Show me")
  tab.click("Stop")
  tab.click("Hint")
  tab.click("Back to my journey")
  pull(tab, "c2")
  expect tab.count(css(".arrival .lit")) == 3
}

test "two tabs on one map each keep their own help, and the last to act is saved with its own" {
  tabs = [open_hurried("/"), open_tab("/")]
  tabs[0].click("Hint")
  last = each(0, 1)
  pull(tabs[1 - last], "c2")
  pull(tabs[last], "c2")
  later = open_tab("/")
  for tab in [tabs[0], tabs[1], later] { tab.click(square("e5")) }
  wait(5s)
  expect is_helped_win(tabs[0], 2) and tabs[1].count(css(".arrival .lit")) == 3
  expect is_helped_win(later, 2) == (last == 0) and later.count(css(".arrival")) == 1
}

test "a journey that was saved before help was kept isn't helped" {
  tab = open_with_saved(journeys_key, saved_on_first_map(`{"row":1,"column":2}`))
  hurry(tab)
  pull(tab, "e5")
  expect tab.count(css(".arrival .lit")) == 3 and best(tab) == "2"
}

fn saved_on_first_map(cells: Str) -> Text { `{"journeys":[[{"chapter":1},[` + cells + "]]]}" }
