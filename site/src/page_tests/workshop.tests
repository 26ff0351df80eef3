// Drawing and naming the draft, its Undo, and how the browser keeps it.
import json
import test_tabs { BrowserTab, css, open_tab }
import ../helpers/maker {
  alder_label, draw, draw_little_map, drawn, first_draft, open_workshop, straight_label,
}
import ../helpers/player { is_drawn_as, news, open_map, pull, square }
import ../helpers/samples { alder, cell, little_map }
import ../helpers/saved { draft_key, saved_draft }
import ../tile { all_terrains }
import ../words

with test_tabs

test "the first draft is all meadow, with its rows sliding west and a train on a3 and b3" {
  tab = open_workshop()
  expect drawn(tab) == first_draft
    and tab.count(css(".tile")) == 42
    and tab.count(css(".board .car")) == 2
  expect tab.count(css(".row-sign[transform$='scale(1 1)']")) == 6
  expect tab.is_disabled("Undo") and tab.count(css("nav [aria-current]")) == 0
  expect tab.title() == "Workshop · Borrowed Track"
}

test "each of the game's tiles has its picture in the palette, and can be put on a square" {
  tab = open_workshop()
  for terrain in all_terrains {
    draw(tab, words.full_name_of(terrain), "f2")
    expect is_drawn_as(tab, "[name='tool']:checked + svg", terrain)
    expect is_drawn_as(tab, "[data-tile='12']", terrain)
  }
}

test "the chosen tile outlasts a look at a map, but not a reload" {
  tab = open_workshop()
  for button in ["lake", "Map 3, The Wandering Platform", "Make a map"] { tab.click(button) }
  tab.click(square("a1"))
  tab.reload()
  tab.click(square("b1"))
  expect drawn(tab) == ["row 1, column 1: lake", "row 1, column 2: {straight_label}"] + first_draft
}

test "each row's arrow can be turned, and turned back" {
  row = each(1..=6)
  tab = open_workshop()
  tab.click("Turn row {row}, which slides west")
  expect tab.attribute(css(".row-sign[transform$='scale(-1 1)']"), "transform")
    == "translate(350 {row * 100 - 50}) scale(-1 1)"
  tab.click("Turn row {row}, which slides east")
  expect tab.count(css(".row-sign[transform$='scale(1 1)']")) == 6
}

test "the train can be put anywhere, facing any way, with one coach or two" {
  (facing, degrees, coaches) = each(
    ("north", "-90.0", ["row 4, column 4", "row 5, column 4"]),
    ("east", "0.0", ["row 3, column 2", "row 3, column 3"]),
    ("south", "90.0", ["row 1, column 4", "row 2, column 4"]),
    ("west", "180.0", ["row 3, column 5", "row 3, column 6"]),
  )
  tab = open_workshop()
  draw(tab, "engine facing {facing}", "d3")
  pose = "rotate({degrees})"
  expect tab.attribute(css(".board .engine"), "transform") == "translate(350.0 250.0) {pose}"
  expect tab.attribute(css(":checked + svg .engine"), "transform") == "translate(0.0 0.0) {pose}"
  tab.click("Two coaches")
  expect drawn(tab).has("row 3, column 4: meadow, engine facing {facing}")
  for coach in coaches {
    expect drawn(tab).any(it => it.starts_with(coach) and it.ends_with("coach"))
  }

  expect tab.count(css(".board .car")) == 3
  tab.click("Undo")
  expect tab.is_checked("One coach") and tab.count(css(".board .car")) == 2
}

test "a name has up to thirty characters, whatever their size" {
  character = each("a", "🚂")
  tab = open_workshop()
  tab.type("Name", character.repeat(30))
  expect tab.value("Name") == character.repeat(30)
  tab.type("Name", character.repeat(31))
  expect tab.value("Name") == character.repeat(30)
  tab.reload()
  expect tab.value("Name") == character.repeat(30)
}

test "a letter that doesn't fit the name changes nothing, not even the news" {
  tab = open_workshop()
  tab.type("Name", "a".repeat(30))
  tab.click("Play it")
  tab.press_in("Name", "end")
  tab.press("b")
  expect tab.value("Name") == "a".repeat(30) and news(tab) == "Add a station."
  tab.click("Undo")
  expect tab.value("Name") == "" and news(tab) == "That change is taken back."
}

test "one visit to the name is one step for Undo, and its letters aren't shortcuts" {
  tab = open_workshop()
  draw(tab, "lake", "a1")
  tab.focus("Name")
  for key in ["m", "z"] { tab.press(key) }
  tab.focus("Undo")
  tab.type("Name", "Other")
  tab.click("Undo")
  expect tab.value("Name") == "mz"
  tab.click("Undo")
  expect tab.value("Name") == "" and drawn(tab).size == 3
}

test "the browser's Back ends a visit to the name, though the cursor is still in it" {
  tab = open_map(3)
  tab.click("Make a map")
  tab.type("Name", "Fenland")
  expect tab.is_focused("Name")
  tab.back()
  pull(tab, "e3")
  tab.click("Make a map")
  tab.press_in("Name", "end")
  tab.press("s")
  expect tab.value("Name") == "Fenlands"
  tab.click("Undo")
  expect tab.value("Name") == "Fenland"
  tab.click("Undo")
  expect tab.value("Name") == "" and tab.is_disabled("Undo")
}

type Exit = tab_key | palette | refusal | help | stop | uncharted | back | forward

// Leaves the name's field, and ends in the workshop. The tab's history has a map on either side.
fn leave_name(tab: BrowserTab, exit: Exit) {
  match exit {
    :tab_key => tab.press("tab")
    :palette => tab.click("lake")
    :refusal => tab.click("Play it")
    :help => for button in ["How to play", "Back to the train"] { tab.click(button) }
    :stop => tab.click("Map 2, Round the Bend")
    :uncharted => tab.click("Uncharted")
    :back => tab.back()
    :forward => tab.forward()
  }

  if exit == :back { tab.forward() }
  if exit is :stop | :uncharted | :forward { tab.back() }
}

test "however the name's field is left, each visit's typing is one step for Undo" {
  tab = open_workshop()
  tab.click("Map 3, The Wandering Platform")
  tab.back()
  exit = each(Exit.all)
  for name in ["Fen", "Moor", "Heath"] {
    tab.type("Name", name)
    leave_name(tab, exit)
  }

  for name in ["Moor", "Fen", ""] {
    tab.click("Undo")
    expect tab.value("Name") == name
  }

  expect tab.is_disabled("Undo")
}

test "the draft outlasts a reload, but Undo doesn't" {
  tab = open_workshop()
  draw_little_map(tab)
  before = drawn(tab)
  tab.reload()
  expect drawn(tab) == before and before.size == 5 and tab.is_disabled("Undo")
}

test "Undo takes back one change at a time, even after a look at a map, and that's saved too" {
  tab = open_workshop()
  draw(tab, alder_label, "e3 d3 d3")  // The last of these changes nothing.
  expect drawn(tab) == first_draft + ["row 3, column 4: {alder_label}"]
  tab.click("Map 2, Round the Bend")
  tab.back()
  tab.click("Undo")
  expect drawn(tab) == first_draft + ["row 3, column 5: {alder_label}"]
  tab.press("z")
  expect drawn(tab) == first_draft and tab.is_disabled("Undo")
  tab.reload()
  expect drawn(tab) == first_draft
}

test "Undo goes back more than a thousand changes" {
  set_time_limit(480s)
  tab = open_workshop()
  draw(tab, alder_label, "a1 b1 ".repeat(501))
  for _ in 0..1002 { tab.press("z") }
  expect drawn(tab) == first_draft
}

test "two tabs draw on one draft, and Undo takes back the latest change, whoever made it" {
  tabs = [open_workshop(), open_tab("/?workshop")]
  draw(tabs[0], "lake", "a1")
  draw(tabs[1], "wood", "b1")
  both: List<Text> = ["row 1, column 1: lake", "row 1, column 2: wood"]
  for tab in tabs { expect drawn(tab) == both + first_draft }
  tabs[0].click("Undo")
  for tab in tabs { expect drawn(tab) == both[..1] + first_draft }
}

test "Back to an earlier page's workshop shows what was drawn since, and drawing goes on" {
  straights = List.filled_by(3, column => "row 1, column {column + 1}: {straight_label}")
  tab = open_tab("/?workshop")
  tab.click(square("a1"))
  tab.visit("/?map=2")
  tab.click("Make a map")
  tab.click(square("b1"))
  tab.back()
  tab.back()
  expect drawn(tab) == straights[..2] + first_draft
  tab.click(square("c1"))
  tab.reload()
  expect drawn(tab) == straights + first_draft
}

test "a change from another tab isn't lost, though this one hasn't heard of it yet" {
  tab = open_workshop()
  tab.type("Name", "Fen")
  tab.store(:local, draft_key, json.encode(little_map()), is_heard: false)
  if each(false, true) { tab.type("Name", "Fenland") } else { draw(tab, "lake", "a1") }
  expect saved_draft(tab)?.at(cell("e3")) == alder
  tab.click("Undo")
  expect saved_draft(tab) == little_map()
  tab.click("Undo")
  expect drawn(tab) == first_draft and tab.value("Name") == "Fen"
}

test "a name that's typed in another tab is undone a letter at a time" {
  tabs = [open_workshop(), open_tab("/?workshop")]
  tabs[0].focus("Name")
  for key in ["f", "e", "n"] { tabs[0].press(key) }
  for name in ["fe", "f", ""] {
    tabs[1].click("Undo")
    expect tabs[1].value("Name") == name
  }
}

test "a saved draft that's damaged gives way to the first" {
  tab = open_workshop()
  draw(tab, alder_label, "e3")
  text = tab.stored(:local, draft_key) else panic("it's saved")
  meadow = `{"ground":"meadow"}`
  damaged = each(
    Text("not JSON"),
    text.replace_first("{meadow},", ""),
    text.replace_first(meadow, `{"station":["alder",true]}`),
  )
  tab.store(:local, draft_key, damaged)
  tab.reload()
  expect drawn(tab) == first_draft
}

test "drawing goes on even if the draft can't be written" {
  tab = open_workshop()
  tab.set_storage_full(true)
  draw_little_map(tab)
  tab.click("Undo")
  expect drawn(tab).size == 4
}
