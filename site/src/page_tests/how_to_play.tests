// What How to play says.
import test_tabs { css, open_tab }
import ../helpers/maker { open_workshop }

with test_tabs

test "How to play says that Undo takes back Start over" {
  tab = open_tab("/")
  tab.click("How to play")
  expect tab.has_text(css("dialog"), "Undo takes back a pull, or a Start over")
}

test "How to play says what help costs" {
  tab = open_tab("/")
  tab.click("How to play")
  expect tab.has_text(css("dialog"), "a win finishes the map but earns no stars and no best")
}

test "How to play explains the workshop, and opens there too" {
  tab = open_workshop()
  tab.press("?")
  for phrase in ["Make a map", "Edit a copy", "Play it", "within 8 pulls", "Copy link"] {
    expect tab.has_text(css("dialog"), phrase)
  }
}
