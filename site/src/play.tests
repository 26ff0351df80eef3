import test_tabs { becomes_true, css, open_tab, wait }
import ./helpers/player {
  drawn_at, hurry, is_helped_win, is_hinted, news, open_map, pull, pulls, square,
}
import ./helpers/samples { known_pars }

with test_tabs

test "following the hints wins each map at par" {
  set_time_limit(120s)
  number = each(1..=12)
  tab = open_map(number)
  par = known_pars[number - 1]
  for _ in 0..par {
    tab.click("Hint")
    tab.click(css(".hinted"))
    wait(5s)
  }

  expect is_helped_win(tab, par) and tab.count(css(".lit")) == 0 and tab.is_disabled("Hint")
  expect tab.count(css(".stop")) == tab.count(css(".stop.served"))
}

test "a hint is for the map as it now stands, and goes when that changes" {
  tab = open_tab("/?map=3")
  pull(tab, "e3 g1 b6")
  tab.click("Hint")
  expect news(tab) == "Pull the marked tile, at row 2, column 5. You can finish in 1 pull."
  expect is_hinted(tab, "e2")
  tab.click("Undo")
  expect tab.count(css(".hinted")) == 0
}

test "a hint goes once a pull is made" {
  tab = open_map(3)
  tab.click("Hint")
  expect tab.count(css(".hinted")) == 1
  pull(tab, "g1")
  expect tab.count(css(".hinted")) == 0
}

test "a hint says so when it finds no way to finish" {
  tab = open_tab("/?map=2")
  pull(tab, "f6 e1 d2")
  tab.click("Hint")
  expect news(tab) == "There's no way to finish from here within 4 pulls. Undo one, and ask again."
  expect tab.count(css(".hinted")) == 0
}

test "a hint looks as far ahead as par plus one, and no further" {
  tab = open_map(2)
  pull(tab, "d2")
  tab.click("Hint")
  expect tab.texts(css("#par")) == ["3"]
  expect news(tab) == "Pull the marked tile, at row 1, column 5. You can finish in 4 pulls."

  // The shortest way on from here takes eight pulls.
  tab.visit("/?map=8")
  pull(tab, "c5 e2")
  tab.click("Hint")
  expect tab.texts(css("#par")) == ["6"] and tab.count(css(".hinted")) == 0
  expect news(tab) == "There's no way to finish from here within 7 pulls. Undo one, and ask again."
}

test "the recorded journey plays from the start, ignores clicks, and earns no stars" {
  set_time_limit(120s)
  tab = open_tab("/?map=2")
  tab.click(square("f6"))
  wait(200ms)
  tab.click("Show me")
  expect pulls(tab) == "0"
  tab.click(square("f6"))
  wait(15s)
  pull(tab, "a1")
  expect tab.texts(css(".verdict")) == ["The recorded journey takes 3 pulls."]
  expect tab.texts(css(".stop .count")) == ["2 aboard"] and tab.count(css(".lit")) == 0
  tab.click("Now you try")
  pull(tab, "e1 d6 b1")
  expect tab.count(css(".arrival .lit")) == 3
}

test "the replay cuts short the player's move, and marks each tile before it pulls it" {
  tab = open_tab("/?map=2")
  tab.click("Sound")
  tab.click(square("f6"))
  wait(200ms)
  expect tab.count(css(".shadow")) == 1
  tab.click("Show me")
  wait(500ms)
  expect tab.count(css(".shadow")) == 0 and drawn_at(tab, 40) == "translate(550.0 550.0)"
  expect is_hinted(tab, "e1") and pulls(tab) == "0"
  expect news(tab) == "This is the recorded journey."
  expect tab.count(css(".open")) == 0 and tab.is_disabled("Hint")
}

test "Undo and Start over each stop the replay" {
  tab = open_map(2)
  tab.click("Show me")
  expect becomes_true(10s, () => pulls(tab) == "2")
  (button, pulls_left) = each(("Undo", "1"), ("Start over", "0"))
  tab.click(button)
  wait(15s)
  expect pulls(tab) == pulls_left and tab.is_visible("Show me")
}

test "the player can stop the replay and take over" {
  tab = open_tab("/")
  tab.click("Show me")
  wait(1500ms)
  tab.click("Stop")
  wait(10s)
  expect pulls(tab) == "1" and drawn_at(tab, 9) == "translate(250.0 250.0)"
  pull(tab, "e5")
  expect tab.is_visible("All aboard!")
}

test "the replay doesn't follow the player to another map" {
  tab = open_tab("/")
  tab.click("Show me")
  wait(500ms)
  tab.click("Map 2, Round the Bend")
  wait(10s)
  expect pulls(tab) == "0" and tab.count(css(".hinted")) == 0 and tab.is_visible("Show me")
}

test "an uncharted map can be shared by its address, and won" {
  set_time_limit(120s)
  tab = open_tab("/")
  tab.click("Uncharted")
  expect tab.address().starts_with("/?uncharted=")
  friend = open_tab(tab.address(), browser: "friend")
  expect friend.screen() == tab.screen()
  hurry(tab)
  while tab.is_enabled("Hint") {
    tab.click("Hint")
    tab.click(css(".hinted"))
    wait(8s)
  }

  expect tab.texts(css("#par")) == [pulls(tab)]
  expect is_helped_win(tab, pulls(tab).to_int() else 0) and tab.count(css("nav .finished")) == 0
  tab.click("A new map")
  expect tab.address() != friend.address() and pulls(tab) == "0"
}

// The page runs as JavaScript, and surveyor.tests has this same map from native code.
test "an uncharted address opens the map that it always has" {
  tab = open_tab("/?uncharted=1")
  expect tab.texts(css(".ticket h2")) == ["Otterford Downs"] and tab.texts(css("#par")) == ["6"]
  expect tab.texts(css(".ticket .label")) == ["Uncharted, no. 1"]
  expect tab.name_of(square("d2")) == "row 2, column 4: bridge"
  expect tab.name_of(square("g4")) == "row 4, column 7: Damson station, north to south, 2 waiting"
  hurry(tab)
  pull(tab, "a2 g1 b2 e3 g3 b4")
  expect tab.count(css(".arrival .lit")) == 3 and tab.is_visible("A new map")
  expect tab.count(css("nav .lit")) == 0
}

test "stopping the replay in its last move doesn't win the map" {
  tab = open_tab("/")
  tab.click("Show me")
  expect becomes_true(10s, () => pulls(tab) == "2")
  tab.click("Stop")
  expect tab.is_visible("Now you try") and news(tab) == "" and tab.count(css(".lit")) == 0
}

test "a journey that's nearly done outlasts a reload" {
  tab = open_map(12)
  pull(tab, "d4 a1 d4 a2 d5 g5 g6")
  tab.reload()
  expect pulls(tab) == "7"
}

test "a journey outlasts a look at another map" {
  tab = open_map(3)
  pull(tab, "e3 g1")
  tab.click("Map 4, Second Hand")
  tab.back()
  expect pulls(tab) == "2"
}

test "the player can go back to their journey after Show me" {
  tab = open_map(3)
  pull(tab, "e3 g1")
  tab.click("Show me")
  wait(20s)
  tab.click("Back to my journey")
  expect pulls(tab) == "2"
}
