// A map's way from the workshop to a game, back again, and on to a friend.
import test_tabs { BrowserTab, css, open_tab }
import ./grid { all_cells }
import ./helpers/maker {
  alder_label, draw, draw_little_map, drawn, first_draft, open_workshop, straight_label,
}
import ./helpers/player {
  best, heading, is_helped_win, news, open_hurried, pull, pulls, says_helped, square_labels,
}
import ./helpers/samples { little_link }

with test_tabs

const no_way = "There's no way to win within 8 pulls."

// Presses Play it, and returns the par, or else what the workshop says. It ends in the workshop.
fn verdict(tab: BrowserTab) -> Text {
  tab.click("Play it")
  par = tab.texts(css("#par")).first() else return news(tab)
  tab.click("Make a map")
  "par {par}"
}

// Each square's label, and then for each row "1" if its arrow points west, or else "0".
fn labels_and_arrows(tab: BrowserTab) -> List<Text> {
  arrows = List.filled_by(6, row => {
    "{tab.count(css(".row-sign[transform='translate(350 {row * 100 + 50}) scale(1 1)']"))}"
  })

  square_labels(tab) + arrows
}

test "the little map is refused until it can be won, and then it's played for stars" {
  tab = open_workshop()
  expect verdict(tab) == "Add a station."
  draw(tab, alder_label, "e3")
  expect news(tab) == "Choose a tile, and then the squares to put it on."
  expect verdict(tab) == no_way
  draw(tab, straight_label, "c1")
  expect verdict(tab) == no_way
  tab.reload()
  draw(tab, straight_label, "e5")
  tab.click("Play it")
  expect heading(tab) == ["Homemade", "My map", "2"] and tab.address() == "/?homemade={little_link}"
  pull(tab, "c1 e5")
  expect tab.count(css(".arrival .lit")) == 3 and best(tab) is none
  expect tab.count(css("nav .finished")) == 0

  // A journey that's won isn't kept.
  tab.back()
  tab.click("Play it")
  expect pulls(tab) == "0"
}

test "each change to the little map gets its own answer, and can be undone" {
  tab = open_workshop()
  draw_little_map(tab)
  for (choice, name, answer) in [
    ("lake", "b3", "The train must stand on loose track that joins."),
    ("Bramble station, west to east", "a3", "The train must stand on loose track that joins."),
    (straight_label, "c3", "The engine must start where its rails end."),
    ("engine facing west", "a3", no_way),
    (alder_label, "d3", "par 1"),
  ] {
    draw(tab, choice, name)
    expect verdict(tab) == answer
    tab.click("Undo")
    expect verdict(tab) == "par 2"
  }

  draw(tab, straight_label, "c3")
  draw(tab, "engine facing east", "c3")
  tab.click("Two coaches")
  expect verdict(tab) == "par 1"
}

test "a copy is of the map's start, can be undone, and leaves the map's own journey alone" {
  tab = open_workshop()
  draw_little_map(tab)
  little = drawn(tab)
  tab.click("Map 3, The Wandering Platform")
  start = labels_and_arrows(tab)
  pull(tab, "e3")
  tab.click("Edit a copy")
  tab.click("Replace it")
  expect tab.value("Name") == "The Wandering Platform" and drawn(tab) != little
  tab.click("Undo")
  expect tab.value("Name") == "" and drawn(tab) == little

  tab.back()
  tab.click("Edit a copy")
  tab.click("Replace it")
  tab.click("Play it")
  expect heading(tab) == ["Homemade", "The Wandering Platform", "3"]
    and labels_and_arrows(tab) == start
  pull(tab, "e3 b6 e6")
  expect tab.count(css(".arrival .lit")) == 3
  tab.click("Map 3, The Wandering Platform")
  expect pulls(tab) == "1" and tab.count(css("nav .finished")) == 0

  tab.click("Make a map")
  tab.click("Turn row 6, which slides west")
  tab.click("Play it")
  pull(tab, "e3 g1 e2 c4 a4")
  expect heading(tab)[2] == "5" and tab.count(css(".arrival .lit")) == 3
}

test "an unchanged copy of any map has the same start, name and par" {
  set_time_limit(120s)
  number = each(0..=12)
  tab = open_tab(if number == 0 { "/?uncharted=1" } else { "/?map={number}" })
  (start, before) = (labels_and_arrows(tab), heading(tab))
  tab.click("Edit a copy")
  tab.click("Play it")
  expect labels_and_arrows(tab) == start and heading(tab) == ["Homemade", before[1], before[2]]
}

test "a copy of a homemade map that's changed is another map, with no pulls and no help" {
  tab = open_hurried("/?homemade={little_link}")
  pull(tab, "c1")
  tab.click("Hint")
  tab.click("Edit a copy")
  draw(tab, "wood", "g6")
  tab.click("Play it")
  expect pulls(tab) == "0" and not says_helped(tab)
  tab.back()
  tab.back()
  expect pulls(tab) == "1" and says_helped(tab)
  pull(tab, "e5")
  expect is_helped_win(tab, 2)
}

test "a draft with too many ways to try says so, and can still be edited" {
  set_time_limit(120s)
  tab = open_workshop()
  for row in [1, 2, 4, 5] {
    draw(tab, "crossing", "a b c d e f g ".replace(" ", "{row} "))
  }

  draw(tab, alder_label, "a6")
  expect verdict(tab) == "There are too many ways to try. Take away some track."
  draw(tab, alder_label, "g3")
  tab.click("Play it")
  tab.click("Hint")
  expect heading(tab)[2] == "4" and tab.count(css(".hinted")) == 1
}

test "a link gives a friend the same map and name, and leaves their draft alone" {
  name = `<b>Tom & Zoë</b> #1? 50%`
  tab = open_workshop()
  draw_little_map(tab)
  tab.click("Turn row 2, which slides west")
  tab.type("Name", name)
  tab.click("Play it")
  tab.click("Copy link")
  expect tab.is_visible("The link is copied.")
  copied = tab.copied() else panic("it's copied")
  expect copied.starts_with("http") and copied.ends_with(tab.address())

  friend = open_tab(tab.address(), browser: "friend")
  expect labels_and_arrows(friend) == labels_and_arrows(tab)
    and heading(friend) == ["Homemade", name, "2"]
  friend.click("Make a map")
  expect drawn(friend) == first_draft and friend.value("Name") == ""
}
