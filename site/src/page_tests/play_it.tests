// What Play it answers, and the map that it opens.
import test_tabs { BrowserTab, css }
import ../grid { all_cells }
import ../helpers/maker { alder_label, draw, draw_little_map, open_workshop, straight_label }
import ../helpers/player { best, heading, news, pull, pulls, says_helped }
import ../helpers/samples { little_link }

with test_tabs

const no_way = "There's no way to win within 8 pulls."

// Presses Play it, and returns the par, or else what the workshop says. It ends in the workshop.
fn verdict(tab: BrowserTab) -> Text {
  tab.click("Play it")
  par = tab.texts(css("#par")).first() else return news(tab)
  tab.click("Make a map")
  "par {par}"
}

test "the little map is refused until it can be won, and then it's played for stars" {
  tab = open_workshop()
  expect verdict(tab) == "Add a station."
  draw(tab, alder_label, "e3")
  expect news(tab) == "Choose a tile, and then the squares to put it on."
  expect verdict(tab) == no_way
  draw(tab, straight_label, "c1")
  expect verdict(tab) == no_way
  tab.reload()
  draw(tab, straight_label, "e5")
  tab.click("Play it")
  expect heading(tab) == ["Homemade", "My map", "2"] and tab.address() == "/?homemade={little_link}"
  pull(tab, "c1 e5")
  expect tab.count(css(".arrival .lit")) == 3 and best(tab) is none
  expect tab.count(css("nav .finished")) == 0

  // A journey that's won isn't kept.
  tab.back()
  tab.click("Play it")
  expect pulls(tab) == "0"
}

test "each change to the little map gets its own answer, and can be undone" {
  tab = open_workshop()
  draw_little_map(tab)
  for (choice, name, answer) in [
    ("lake", "b3", "The train must stand on loose track that joins."),
    ("Bramble station, west to east", "a3", "The train must stand on loose track that joins."),
    (straight_label, "c3", "The engine must start where its rails end."),
    ("engine facing west", "a3", no_way),
    (alder_label, "d3", "par 1"),
  ] {
    draw(tab, choice, name)
    expect verdict(tab) == answer
    tab.click("Undo")
    expect verdict(tab) == "par 2"
  }

  draw(tab, straight_label, "c3")
  draw(tab, "engine facing east", "c3")
  tab.click("Two coaches")
  expect verdict(tab) == "par 1"
}

test "a draft with too many ways to try says so, and can still be edited" {
  set_time_limit(120s)
  tab = open_workshop()
  for row in [1, 2, 4, 5] {
    draw(tab, "crossing", "a b c d e f g ".replace(" ", "{row} "))
  }

  draw(tab, alder_label, "a6")
  expect verdict(tab) == "There are too many ways to try. Take away some track."
  draw(tab, alder_label, "g3")
  tab.click("Play it")
  tab.click("Hint")
  expect heading(tab)[2] == "4" and tab.count(css(".hinted")) == 1
}

test "playing an unchanged draft again brings back its journey and its help, but not the hint" {
  tab = open_workshop()
  draw_little_map(tab)
  tab.click("Play it")
  pull(tab, "c1")
  for button in ["Hint", "Make a map", "Play it"] { tab.click(button) }
  expect pulls(tab) == "1" and news(tab) == "The train is where you left it."
  expect says_helped(tab) and tab.count(css(".hinted")) == 0
}
