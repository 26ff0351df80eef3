// Edit a copy, and the question that it asks before it replaces a draft.
import json
import test_tabs { BrowserTab, css, open_tab, wait }
import ../design { Design }
import ../grid { Cell }
import ../helpers/maker { draw, draw_little_map, drawn, open_workshop }
import ../helpers/player {
  heading, is_helped_win, labels_and_arrows, news, open_hurried, open_map, pull, pulls, says_helped,
  square,
}
import ../helpers/samples { copy_of_map, drawn_on, little_link, little_map }
import ../helpers/saved { draft_key, saved_draft }

with test_tabs

test "a copy is of the map's start, can be undone, and leaves the map's own journey alone" {
  tab = open_workshop()
  draw_little_map(tab)
  little = drawn(tab)
  tab.click("Map 3, The Wandering Platform")
  start = labels_and_arrows(tab)
  pull(tab, "e3")
  tab.click("Edit a copy")
  tab.click("Replace it")
  expect tab.value("Name") == "The Wandering Platform" and drawn(tab) != little
  tab.click("Undo")
  expect tab.value("Name") == "" and drawn(tab) == little

  tab.back()
  tab.click("Edit a copy")
  tab.click("Replace it")
  tab.click("Play it")
  expect heading(tab) == ["Homemade", "The Wandering Platform", "3"]
    and labels_and_arrows(tab) == start
  pull(tab, "e3 b6 e6")
  expect tab.count(css(".arrival .lit")) == 3
  tab.click("Map 3, The Wandering Platform")
  expect pulls(tab) == "1" and tab.count(css("nav .finished")) == 0

  tab.click("Make a map")
  tab.click("Turn row 6, which slides west")
  tab.click("Play it")
  pull(tab, "e3 g1 e2 c4 a4")
  expect heading(tab)[2] == "5" and tab.count(css(".arrival .lit")) == 3
}

test "a copy after Show me is of the map's start, and Back returns to the player's own journey" {
  tab = open_map(3)
  pull(tab, "e3")
  tab.click("Show me")
  wait(20s)
  expect tab.is_visible("Now you try")
  tab.click("Edit a copy")
  expect saved_draft(tab) == copy_of_map(3)
  expect tab.name_of(square("b4")).ends_with("engine facing east")
  tab.back()
  expect pulls(tab) == "1" and news(tab) == "The train is where you left it."
  expect not says_helped(tab) and not tab.is_visible("Back to my journey")
}

test "an unchanged copy of any map has the same start, name and par" {
  set_time_limit(120s)
  number = each(0..=12)
  tab = open_tab(if number == 0 { "/?uncharted=1" } else { "/?map={number}" })
  (start, before) = (labels_and_arrows(tab), heading(tab))
  tab.click("Edit a copy")
  tab.click("Play it")
  expect labels_and_arrows(tab) == start and heading(tab) == ["Homemade", before[1], before[2]]
}

test "a copy of a homemade map that's changed is another map, with no pulls and no help" {
  tab = open_hurried("/?homemade={little_link}")
  pull(tab, "c1")
  tab.click("Hint")
  tab.click("Edit a copy")
  draw(tab, "wood", "g6")
  tab.click("Play it")
  expect pulls(tab) == "0" and not says_helped(tab)
  tab.back()
  tab.back()
  expect pulls(tab) == "1" and says_helped(tab)
  pull(tab, "e5")
  expect is_helped_win(tab, 2)
}

fn is_asking(tab: BrowserTab) -> Bool { tab.count(css("dialog")) > 0 }

test "Edit a copy asks first, and the draft is kept or replaced as the maker says" {
  tab = open_workshop()
  draw_little_map(tab)
  little = drawn(tab)
  tab.click("Map 3, The Wandering Platform")
  pull(tab, "e3")
  tab.click("Edit a copy")
  expect is_asking(tab) and tab.is_visible("Replace your draft?")
  if each(false, true) { tab.click("Keep it") } else { tab.press("escape") }
  expect not is_asking(tab) and tab.address() == "/?map=3" and pulls(tab) == "1"
  tab.reload()
  tab.click("Make a map")
  expect drawn(tab) == little

  tab.click("Map 3, The Wandering Platform")
  tab.click("Edit a copy")
  tab.click("Replace it")
  newcomer = open_tab("/?map=3", browser: "new")
  newcomer.click("Edit a copy")
  expect not is_asking(newcomer) and newcomer.address() == "/?workshop"
  expect drawn(tab) == drawn(newcomer) and tab.value("Name") == "The Wandering Platform"
  tab.click("Undo")
  expect drawn(tab) == little
}

test "there's no question if the copy only gives the draft the name that it was played under" {
  tab = open_workshop()
  draw_little_map(tab)
  little = drawn(tab)
  tab.click("Play it")
  tab.click("Edit a copy")
  expect not is_asking(tab) and drawn(tab) == little and tab.value("Name") == "My map"
}

// The smallest change of each kind that a maker can make.
type Touch = untouched | tile | arrow | engine | facing | coaches | name | blank | spaces | my_map

fn touched(take design: Design, touch: Touch) -> Design {
  match touch {
    :untouched => {}
    :tile => design = drawn_on(design, "g6", :river)
    :arrow => design.turn(5)
    :engine => design.stand.cell = Cell(0, 0)
    :facing => design.stand.facing = :north
    :coaches => design.stand.coaches = 2
    :name => design.name = "Fenland"
    :blank => design.name = ""
    :spaces => design.name = "  "
    :my_map => design.name = "My map"
  }

  design
}

test "any work of the maker's own is asked about, and stays until they choose Replace it" {
  set_time_limit(120s)
  (address, copied) =
    each((Text("/?map=3"), copy_of_map(3)), ("/?homemade={little_link}", little_map().named()))
  untouched = each(Design.first(), copied)
  touch = each(Touch.all)
  draft = touched(untouched, touch)
  is_own_work = match touch {
    :untouched => false
    :blank | :spaces | :my_map => untouched.name == "The Wandering Platform"
    else => true
  }

  // The draft comes from another tab, and this one may not have heard of it yet.
  tab = open_tab(address)
  tab.store(:local, draft_key, json.encode(draft), is_heard: each(true, false))
  tab.click("Edit a copy")
  expect is_asking(tab) == is_own_work
  if is_own_work {
    expect saved_draft(tab) == draft
    tab.click("Keep it")
    expect saved_draft(tab) == draft and tab.address() == address
    tab.click("Edit a copy")
    tab.click("Replace it")
  }

  expect saved_draft(tab) == copied and tab.address() == "/?workshop"
}

// Map 3 with one pull made, and the question open over it.
fn open_question() -> BrowserTab {
  tab = open_workshop()
  draw_little_map(tab)
  tab.click("Map 3, The Wandering Platform")
  pull(tab, "e3")
  tab.click("Edit a copy")
  tab
}

test "the game hears no keys behind the question, and a hasty Enter keeps the draft" {
  tab = open_question()
  for key in ["z", "r", "h", "?", "enter"] { tab.press(key) }
  expect not is_asking(tab) and pulls(tab) == "1" and not says_helped(tab)
  expect saved_draft(tab) == little_map() and tab.is_focused("Edit a copy")
}

test "the browser's Back takes the question away, and keeps the draft" {
  tab = open_question()
  tab.back()
  expect not is_asking(tab) and saved_draft(tab) == little_map()
}

test "Undo brings back what another tab drew while the question was open" {
  tab = open_question()
  draw(open_tab("/?workshop"), "lake", "a1")
  tab.click("Replace it")
  expect saved_draft(tab) == copy_of_map(3)
  tab.click("Undo")
  expect saved_draft(tab) == drawn_on(little_map(), "a1", :lake)
}
