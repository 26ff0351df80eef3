// Undo and Start over, in a game.
import test_tabs { BrowserTab, css, open_tab, wait }
import ../atlas
import ../helpers/maker { draw_little_map, open_workshop }
import ../helpers/player {
  best, drawn_at, engine_at, is_helped_win, news, open_map, pull, pulls, says_helped, square,
  stop_label,
}

with test_tabs

const is_back = "Your journey is back."

fn has_engine(tab: BrowserTab, name: Str, facing: Str) -> Bool {
  tab.name_of(square(name)).contains("engine facing {facing}")
}

fn has_nothing_to_undo(tab: BrowserTab) -> Bool { pulls(tab) == "0" and tab.is_disabled("Undo") }

test "Undo takes back one pull, and Start over all of them" {
  tab = open_tab("/")
  pull(tab, "e5 c2")
  tab.click("Undo")
  expect pulls(tab) == "1" and tab.texts(css(".stop .count")) == ["2 waiting"]
  expect drawn_at(tab, 9) == "translate(250.0 150.0)"
  pull(tab, "c2")
  tab.click("Start over")
  expect pulls(tab) == "0" and tab.is_disabled("Undo")
  expect drawn_at(tab, 32) == "translate(450.0 450.0)"
  expect engine_at(tab) == "translate(150.0 250.0) rotate(0.0)"
}

test "Undo in the middle of a move puts everything back, and play goes on" {
  tab = open_tab("/")
  tab.click(square("e5"))
  wait(300ms)
  tab.click("Undo")
  expect drawn_at(tab, 32) == "translate(450.0 450.0)"
  wait(5s)
  expect news(tab) == "That pull is taken back." and pulls(tab) == "0"
  expect engine_at(tab) == "translate(150.0 250.0) rotate(0.0)"
  pull(tab, "c2")
  expect pulls(tab) == "1"
}

test "Undo brings back the journey that Start over dropped, and it can go on to win" {
  tab = open_map(12)
  pull(tab, "d4 a1 d4 a2 d5")
  tab.click("Start over")
  expect pulls(tab) == "0" and tab.count(css(".stop.served")) == 0 and tab.is_enabled("Undo")
  expect news(tab) == "Choose a glowing tile to lay it before the engine."
  tab.click("Undo")
  expect news(tab) == is_back and pulls(tab) == "5" and has_engine(tab, "c4", "west")
  expect tab.texts(css(".stop.served .name")) == ["Alder", "Damson"]
  pull(tab, "g5 g6 f1")
  expect tab.count(css(".arrival .lit")) == 3 and best(tab) == "8"
}

test "a second Start over adds no step, and Undo goes on through the journey's pulls" {
  tab = open_map(3)
  pull(tab, "e3 b6")
  for key in ["r", "r", "z"] { tab.press(key) }
  expect pulls(tab) == "2" and has_engine(tab, "d5", "south")
  tab.click("Undo")
  expect pulls(tab) == "1" and news(tab) == "That pull is taken back."
  tab.click("Undo")
  expect has_nothing_to_undo(tab) and news(tab) == "That pull is taken back."
}

test "Undo goes back through pulls and Start overs, latest first" {
  tab = open_map(2)
  pull(tab, "e1 d6")
  tab.click("Start over")
  pull(tab, "f6")
  tab.click("Start over")
  pull(tab, "e1")
  for step, count in [0, 1, 0, 2, 1, 0] {
    tab.click("Undo")
    expect pulls(tab) == "{count}"
    if step == 1 { expect has_engine(tab, "c5", "south") }
    if step == 3 { expect has_engine(tab, "c3", "north") }
  }

  expect tab.is_disabled("Undo")
}

test "a reload keeps a journey that was brought back, and forgets one that's still dropped" {
  tab = open_map(3)
  pull(tab, "e3 b6")
  tab.click("Start over")
  tab.click("Undo")
  tab.reload()
  expect pulls(tab) == "2"
  tab.click("Start over")
  tab.reload()
  expect has_nothing_to_undo(tab)
}

test "a dropped journey doesn't follow the player to another map, or wait for their return" {
  tab = open_map(3)
  pull(tab, "e3")
  tab.click("Start over")
  tab.click("Map 2, Round the Bend")
  expect has_nothing_to_undo(tab)
  tab.click("Map 3, The Wandering Platform")
  expect has_nothing_to_undo(tab)
}

test "a dropped journey is forgotten in the workshop, whose Undo doesn't reach it" {
  tab = open_map(3)
  pull(tab, "e3")
  tab.click("Start over")
  tab.click("Make a map")
  expect tab.is_disabled("Undo")
  tab.press("z")
  tab.back()
  expect has_nothing_to_undo(tab)
}

test "choosing the map's own stop isn't leaving it, so a dropped journey can still come back" {
  tab = open_map(3)
  pull(tab, "e3 b6")
  for button in ["Start over", "Map 3, The Wandering Platform", "Undo"] { tab.click(button) }
  expect pulls(tab) == "2" and news(tab) == is_back
}

test "a dropped journey can still come back after Edit a copy and Keep it" {
  tab = open_workshop()
  draw_little_map(tab)
  tab.click("Map 3, The Wandering Platform")
  pull(tab, "e3 b6")
  for button in ["Start over", "Edit a copy", "Keep it", "Undo"] { tab.click(button) }
  expect pulls(tab) == "2" and news(tab) == is_back
}

test "starting again after a win leaves nothing to undo" {
  tab = open_map(1)
  pull(tab, "c2")
  tab.click("Start over")
  pull(tab, "c2 e5")
  tab.click(each("Play it again", "Start over"))
  expect has_nothing_to_undo(tab) and best(tab) == "2"
}

test "a journey comes back on a homemade map, and leaves the map that it's a copy of alone" {
  tab = open_map(3)
  tab.click("Edit a copy")
  tab.click("Play it")
  pull(tab, "e3 b6")
  tab.click("Start over")
  tab.click("Undo")
  expect pulls(tab) == "2"
  pull(tab, "e6")
  expect tab.count(css(".arrival .lit")) == 3
  tab.click("Map 3, The Wandering Platform")
  expect has_nothing_to_undo(tab) and stop_label(tab) == "Map 3, The Wandering Platform"
  expect tab.count(css("nav .finished")) == 0
}

test "a journey that's dropped in the middle of a move comes back with that pull made" {
  tab = open_map(3)
  pull(tab, "e3")
  tab.click(square("b6"))
  wait(300ms)
  tab.press("r")
  tab.press("z")
  wait(5s)
  expect news(tab) == is_back and pulls(tab) == "2" and has_engine(tab, "d5", "south")
}

test "a Start over that drops only help loses no step, and the help doesn't come back" {
  tab = open_map(3)
  pull(tab, "e3 b6")
  for key in ["r", "h", "r", "z"] { tab.press(key) }
  expect news(tab) == is_back and pulls(tab) == "2" and not says_helped(tab)
}

test "each tab brings back its own journey, and the last to do so is kept" {
  tabs = [open_map(3), open_tab("/?map=3")]
  pull(tabs[0], "e3 b6")
  pull(tabs[1], "g1")
  for tab in tabs { tab.click("Start over") }
  last = each(0, 1)
  tabs[1 - last].click("Undo")
  tabs[last].click("Undo")
  expect tabs.map(tab => pulls(tab)) == ["2", "1"]
  expect pulls(open_tab("/?map=3")) == pulls(tabs[last])
}

test "starting over from Show me drops the journey that it set aside, as helped as that was" {
  has_hint = each(false, true)
  (time, button) = each((0s, "Start over"), (2s, "Start over"), (20s, "Now you try"))
  tab = open_map(3)
  pull(tab, "e3 g1")
  if has_hint { tab.click("Hint") }
  tab.click("Show me")
  wait(time)
  tab.click(button)
  wait(5s)
  expect pulls(tab) == "0" and not says_helped(tab) and pulls(open_tab("/?map=3")) == "0"
  tab.click("Undo")
  expect news(tab) == is_back and pulls(tab) == "2" and says_helped(tab) == has_hint
  expect pulls(open_tab("/?map=3")) == "2"
  tab.click("Undo")
  pull(tab, "b6 e6")
  expect is_helped_win(tab, 3) == has_hint and (best(tab) is none) == has_hint
}

test "Now you try leaves nothing to undo unless Show me set aside some pulls" {
  tab = open_map(1)
  pull(tab, each("", "c2 e5"))
  tab.click("Show me")
  wait(20s)
  tab.click("Now you try")
  expect has_nothing_to_undo(tab)
}

test "choosing Show me forgets a journey that's still dropped" {
  tab = open_map(3)
  pull(tab, "e3 b6")
  tab.click("Start over")
  pull(tab, "g1")
  tab.click("Show me")
  expect has_nothing_to_undo(tab)
  for button in each("Back to my journey", "Start over,Undo").split(',') { tab.click(button) }
  expect pulls(tab) == "1"
  tab.click("Undo")
  expect has_nothing_to_undo(tab)
}

test "a game that's taken over from Show me is the one that Start over drops" {
  tab = open_map(3)
  pull(tab, "e3 b6")
  tab.click("Show me")
  tab.click("Stop")
  pull(tab, "g1")
  tab.click("Start over")
  tab.click("Undo")
  expect pulls(tab) == "1" and says_helped(tab)
  tab.click("Undo")
  expect has_nothing_to_undo(tab)
}
