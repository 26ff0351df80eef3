import test_tabs { open_tab }
import ./player { hurry, news, pull, pulls }

with test_tabs

test "the keys in a tab with no pulls leave another tab's journey alone" {
  tabs = [open_tab("/?map=12"), open_tab("/?map=12")]
  hurry(tabs[0])
  pull(tabs[0], "d4 a1 d4 a2 d5")
  for key in ["r", "z"] { tabs[1].press(key) }
  tabs[0].reload()
  expect pulls(tabs[0]) == "5" and news(tabs[0]) == "The train is where you left it."
}
