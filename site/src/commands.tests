import test_tabs { BrowserTab, css, open_tab }
import ./helpers/player { news, open_map, pull, pulls, square }

with test_tabs

test "the keys in a tab with no pulls leave another tab's journey alone" {
  tabs = [open_map(12), open_tab("/?map=12")]
  pull(tabs[0], "d4 a1 d4 a2 d5")
  for key in ["r", "z"] { tabs[1].press(key) }
  tabs[0].reload()
  expect pulls(tabs[0]) == "5" and news(tabs[0]) == "The train is where you left it."
}

// A new key has to be given a row here, and the test below then tries it.
table button_for(order: Order) -> Str? {
  :undo       => "Undo"
  :start_over => "Start over"
  :hint       => "Hint"
  :help       => "How to play"
  :focus_map  => none
}

type Situation = opening | refused | undone | dropped | helped | moving | won | replay | workshop

fn play_up_to(tab: BrowserTab, situation: Situation) {
  match situation {
    :opening => {}
    :refused => pull(tab, "a1")
    :undone | :dropped => {
      pull(tab, "e3")
      tab.click(if situation == :undone { "Undo" } else { "Start over" })
    }
    :helped => tab.click("Hint")
    :moving => tab.click(square("e3"))
    :won => pull(tab, "e3 b6 e6")
    :replay => tab.click("Show me")
    :workshop => tab.click("Make a map")
  }
}

// All that the tab shows, and all that its browser keeps.
fn everything(tab: BrowserTab) -> (Text, List<(Text, Text?)>) {
  (tab.screen(), tab.stored_keys(:local).map(key => (copy key, tab.stored(:local, key))))
}

test "a key whose button is disabled, or isn't there, changes nothing in its own tab or another" {
  tab = open_map(3)
  play_up_to(tab, each(Situation.all))
  tab.click(css("h1"))  // Any key would open the tooltip of a button that had the focus.
  other = open_tab("/?map=3")
  other.set_frame_rate(4)
  other.click(square("g1"))
  expect pulls(other) != "0"

  var keys_tried = 0
  for command in commands {
    button = button_for(command.id) else continue
    if tab.is_visible(button) and tab.is_enabled(button) { continue }
    before = (everything(tab), everything(other))
    tab.press(command.keys.replace("mod", "ctrl"))
    expect (everything(tab), everything(other)) == before
    keys_tried += 1
  }

  expect keys_tried > 0
}
