// The question that Edit a copy asks before it replaces a draft.
import test_tabs { BrowserTab, css, open_tab }
import ./player { pull, pulls }
import ./workshop { draw_little_map, drawn, open_workshop }

with test_tabs

fn is_asking(tab: BrowserTab) -> Bool { tab.count(css("dialog")) > 0 }

test "Edit a copy asks first, and the draft is kept or replaced as the maker says" {
  tab = open_workshop()
  draw_little_map(tab)
  little = drawn(tab)
  tab.click("Map 3, The Wandering Platform")
  pull(tab, "e3")
  tab.click("Edit a copy")
  expect is_asking(tab) and tab.is_visible("Replace your draft?")
  if each(false, true) { tab.click("Keep it") } else { tab.press("escape") }
  expect not is_asking(tab) and tab.address() == "/?map=3" and pulls(tab) == "1"
  tab.reload()
  tab.click("Make a map")
  expect drawn(tab) == little

  tab.click("Map 3, The Wandering Platform")
  tab.click("Edit a copy")
  tab.click("Replace it")
  newcomer = open_tab("/?map=3", browser: "new")
  newcomer.click("Edit a copy")
  expect not is_asking(newcomer) and newcomer.address() == "/?workshop"
  expect drawn(tab) == drawn(newcomer) and tab.value("Name") == "The Wandering Platform"
  tab.click("Undo")
  expect drawn(tab) == little
}

test "there's no question if the copy only gives the draft the name that it was played under" {
  tab = open_workshop()
  draw_little_map(tab)
  little = drawn(tab)
  tab.click("Play it")
  tab.click("Edit a copy")
  expect not is_asking(tab) and drawn(tab) == little and tab.value("Name") == "My map"
}
