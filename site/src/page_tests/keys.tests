// The keyboard, in a game and in the workshop.
import test_tabs { BrowserTab, css, open_tab, wait }
import ../commands { Order, commands }
import ../helpers/player {
  id_of, is_hinted, news, open_hurried, open_map, pull, pulls, says_helped, square,
}
import ../helpers/samples { cell, little_link }

with test_tabs

fn press(tab: BrowserTab, keys: Str) {
  for key in keys.words() { tab.press(key) }
}

test "the arrow keys go around the map and stop at its edge, and Enter pulls" {
  tab = open_tab("/")
  tab.focus(square("d3"))
  for key in ["up", "up", "up", "left", "down"] { tab.press(key) }
  expect tab.is_focused(square("c2")) and tab.count(css(".preview")) == 1
  expect tab.attribute(css(".square[tabindex='0']"), "id") == id_of(cell("c2"))
  tab.press("enter")
  expect pulls(tab) == "1"
}

test "the right arrow goes right, but with Alt an arrow is left to the browser" {
  tab = open_tab("/")
  tab.focus(square("f3"))
  tab.press("right")
  expect tab.is_focused(square("g3"))
  tab.press("right")
  tab.press("alt+up")
  expect tab.is_focused(square("g3"))
}

test "the cursor stays on its square from a game to the workshop" {
  tab = open_map(3)
  tab.press("m")
  expect tab.is_focused(square("d3"))
  press(tab, "up left")
  tab.click("Make a map")
  tab.press("m")
  expect tab.is_focused(square("c2"))
  tab.press("enter")
  expect tab.name_of(square("c2")) == "row 2, column 3: straight from west to east"
}

test "the shortcuts do what the help says" {
  tab = open_tab("/")
  pull(tab, "c2 e5")
  tab.press("z")
  expect pulls(tab) == "1"
  tab.press("h")
  expect is_hinted(tab, "e5")
  tab.press("r")
  expect pulls(tab) == "0"
  tab.press("m")
  expect tab.is_focused(square("e5"))
}

test "Undo has the key that it has in other programs too" {
  tab = open_hurried("/")
  pull(tab, "c2")
  tab.press("ctrl+z")
  expect pulls(tab) == "0"
}

test "the game hears no keys while the help is open" {
  tab = open_tab("/")
  pull(tab, "c2")
  tab.press("?")
  expect tab.count(css("dialog li")) == 4
  tab.press("z")
  tab.click("Back to the train")
  expect tab.count(css("dialog")) == 0 and pulls(tab) == "1"
}

test "the little map can be drawn and played with the keyboard alone" {
  tab = open_hurried("/")
  tab.reload()
  press(tab, "tab ".repeat(14) + "enter")

  // The palette begins on the straight, and comes just after the map.
  press(tab, "m up up left enter down down down down right right space")
  press(tab, "tab " + "right ".repeat(8) + "shift+tab up up enter")

  // The arrows come just before the map, and the coaches after the palette.
  press(tab, "shift+tab enter")
  expect tab.is_focused("Turn row 6, which slides east")
  press(tab, "z tab tab tab right")
  expect tab.is_checked("Two coaches")
  press(tab, "z tab tab tab enter")
  expect tab.address() == "/?homemade={little_link}"

  press(tab, "m up up left left enter")
  wait(5s)
  press(tab, "down down down down right right enter")
  wait(5s)
  expect tab.count(css(".arrival .lit")) == 3
}

test "the game's keys don't reach the journey that's put away" {
  tab = open_map(3)
  pull(tab, "e3")
  tab.click("Make a map")
  for key in ["z", "h", "r"] { tab.press(key) }
  tab.back()
  expect pulls(tab) == "1" and not says_helped(tab)
}

test "the keys for Hint and Undo do nothing when their buttons wouldn't" {
  tab = open_hurried("/")
  tab.press("z")
  expect news(tab) == "Choose a glowing tile to lay it before the engine."
  tab.click(square("c2"))
  tab.press("h")
  expect tab.count(css(".hinted")) == 0 and news(tab) == ""
  wait(5s)
  pull(tab, "e5")
  tab.press("h")
  expect tab.count(css(".hinted")) == 0 and news(tab) == "Everyone is aboard!"
}

test "the keys in a tab with no pulls leave another tab's journey alone" {
  tabs = [open_map(12), open_tab("/?map=12")]
  pull(tabs[0], "d4 a1 d4 a2 d5")
  for key in ["r", "z"] { tabs[1].press(key) }
  tabs[0].reload()
  expect pulls(tabs[0]) == "5" and news(tabs[0]) == "The train is where you left it."
}

// A new key has to be given a row here, and the test below then tries it.
table button_for(order: Order) -> Str? {
  :undo       => "Undo"
  :start_over => "Start over"
  :hint       => "Hint"
  :help       => "How to play"
  :focus_map  => none
}

type Situation = opening | refused | undone | dropped | helped | moving | won | replay | workshop

fn play_up_to(tab: BrowserTab, situation: Situation) {
  match situation {
    :opening => {}
    :refused => pull(tab, "a1")
    :undone | :dropped => {
      pull(tab, "e3")
      tab.click(if situation == :undone { "Undo" } else { "Start over" })
    }
    :helped => tab.click("Hint")
    :moving => tab.click(square("e3"))
    :won => pull(tab, "e3 b6 e6")
    :replay => tab.click("Show me")
    :workshop => tab.click("Make a map")
  }
}

// All that the tab shows, and all that its browser keeps.
fn everything(tab: BrowserTab) -> (Text, List<(Text, Text?)>) {
  (tab.screen(), tab.stored_keys(:local).map(key => (copy key, tab.stored(:local, key))))
}

test "a key whose button is disabled, or isn't there, changes nothing in its own tab or another" {
  tab = open_map(3)
  play_up_to(tab, each(Situation.all))
  tab.click(css("h1"))  // Any key would open the tooltip of a button that had the focus.
  other = open_tab("/?map=3")
  other.set_frame_rate(4)
  other.click(square("g1"))
  expect pulls(other) != "0"

  var keys_tried = 0
  for command in commands {
    button = button_for(command.id) else continue
    if tab.is_visible(button) and tab.is_enabled(button) { continue }
    before = (everything(tab), everything(other))
    tab.press(command.keys.replace("mod", "ctrl"))
    expect (everything(tab), everything(other)) == before
    keys_tried += 1
  }

  expect keys_tried > 0
}
