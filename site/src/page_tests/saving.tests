// The unfinished journeys that the browser keeps.
import test_tabs { css, open_tab, wait }
import ../helpers/player { best, hurry, news, open_hurried, open_map, pull, pulls, square }
import ../helpers/saved { journeys_key, open_with_saved }

with test_tabs

test "a journey that's nearly done outlasts a reload" {
  tab = open_map(12)
  pull(tab, "d4 a1 d4 a2 d5 g5 g6")
  tab.reload()
  expect pulls(tab) == "7"
}

test "a journey outlasts a look at another map" {
  tab = open_map(3)
  pull(tab, "e3 g1")
  tab.click("Map 4, Second Hand")
  tab.back()
  expect pulls(tab) == "2"
}

test "the player can go back to their journey after Show me" {
  tab = open_map(3)
  pull(tab, "e3 g1")
  tab.click("Show me")
  wait(20s)
  tab.click("Back to my journey")
  expect pulls(tab) == "2"
}

test "a pull is kept though the train is still moving, and the journey can go on to win" {
  tab = open_hurried("/")
  tab.click(square("c2"))
  expect tab.stored(:local, journeys_key)
    == `{"journeys":[[{"chapter":1},[{"row":1,"column":2}]]],"helped":[]}`
  tab.visit("/")
  expect pulls(tab) == "1" and news(tab) == "The train is where you left it."
  pull(tab, "e5")
  expect tab.texts(css("#best")) == ["2"]
}

test "nothing is kept of a journey that's won, undone or started over" {
  tab = open_hurried("/")
  pull(tab, "c2")
  tab.click(each(square("e5"), "Undo", "Start over"))
  tab.reload()
  expect pulls(tab) == "0" and tab.stored(:local, journeys_key) == `{"journeys":[],"helped":[]}`
}

test "a journey that was left at a dead end says so again" {
  tab = open_map(2)
  pull(tab, "f6 e1 d2 d2")
  tab.reload()
  expect news(tab)
    == "The train is where you left it. It has come to the edge of the map. Undo a pull, or start over."
}

test "the way back from the replay is offered only while there's a journey to go back to" {
  tab = open_map(3)
  tab.click("Show me")
  expect not tab.is_visible("Back to my journey")
  tab.click("Stop")
  pull(tab, "g1")
  expect not tab.is_visible("Back to my journey")
  tab.click("Show me")
  wait(1500ms)
  tab.click("Stop")
  expect tab.is_visible("Back to my journey")

  // Taking over makes the replay's journey the player's own.
  pull(tab, "b6")
  expect not tab.is_visible("Back to my journey")
  tab.reload()
  expect pulls(tab) == "2"
}

test "tabs that play at once keep their own games, and the last move on each map is saved" {
  tabs = [open_map(3), open_tab("/?map=3"), open_tab("/?map=2")]
  pull(tabs[0], "e3")
  for index, name in ["g1", "g1", "e1"] { tabs[index].click(square(name)) }
  wait(5s)
  expect tabs.map(tab => pulls(tab)) == ["2", "1", "1"]
  for tab in tabs { tab.reload() }
  expect tabs.map(tab => pulls(tab)) == ["1", "1", "1"]
}

test "a saved journey goes only as far as the rules allow, and a damaged one nowhere" {
  (text, count) = each(
    (saved_on_first_map(`{"row":1,"column":2},{"row":0,"column":0},{"row":4,"column":4}`), "1"),
    (saved_on_first_map(`{"row":9,"column":2}`), "0"),
    (Text("not JSON"), "0"),
  )
  tab = open_with_saved(journeys_key, text)
  expect pulls(tab) == count and tab.count(css(".arrival")) == 0
}

test "a journey outlasts a look at another map even if it can't be written" {
  tab = open_hurried("/")
  tab.set_storage_full(true)
  pull(tab, "c2")
  tab.click("Map 2, Round the Bend")
  tab.back()
  expect pulls(tab) == "1"
}

test "a journey that was saved before help was kept isn't helped" {
  tab = open_with_saved(journeys_key, saved_on_first_map(`{"row":1,"column":2}`))
  hurry(tab)
  pull(tab, "e5")
  expect tab.count(css(".arrival .lit")) == 3 and best(tab) == "2"
}

fn saved_on_first_map(cells: Str) -> Text { `{"journeys":[[{"chapter":1},[` + cells + "]]]}" }
