// How the page fits its window, on a phone that's upright or sideways, and on a desktop.
import json
import test_tabs { BrowserTab, css, open_blank_tab, open_tab, wait }
import ../atlas
import ../design { Design }
import ../helpers/maker { alder_label, draw }
import ../helpers/player { hurry, news, pull, square }
import ../helpers/samples { crowded_map, drawn_on, little_link, little_map }
import ../helpers/saved { draft_key }
import ../inspector { Flaw }
import ../words

with test_tabs

// A tab, and the size of its window.
data SizedTab { tab: BrowserTab, width: Int, height: Int }

fn open_sized(address: Str, size: (Int, Int)) -> SizedTab {
  (width, height) = size
  tab = open_blank_tab()
  tab.resize(width, height)
  tab.visit(address)
  hurry(tab)
  SizedTab { tab, width, height }
}

// Expects that many elements, each of them inside the window.
fn SizedTab.expect_on_screen(self, selector: Str, count: Int) {
  boxes = @tab.bounding_boxes(css(selector))
  expect boxes.size == count
  for box in boxes {
    expect box.x >= 0.0 and box.x + box.width <= F64(@width)
    expect box.y >= 0.0 and box.y + box.height <= F64(@height)
  }
}

fn SizedTab.expect_playable(self) {
  page = @tab.bounding_box(css("html"))
  expect page.x == 0.0 and page.y == 0.0  // It hasn't been scrolled.
  @expect_on_screen(".square", 42)
  @expect_on_screen(".news, #pulls", 2)
  @expect_on_screen(".controls button:not(.resume)", 4)
  expect @tab.bounding_boxes(css(".square")).all(box => box.width >= 40.0)
}

test "on a sideways phone, a game can be played to its end without scrolling" {
  set_time_limit(120s)
  number = each(3, 12)
  sized = open_sized("/?map={number}", each((800, 360), (844, 390), (667, 375)))
  sized.expect_playable()
  sized.tab.click("Hint")
  sized.expect_playable()
  pull(sized.tab, atlas.chapters[number - 1].journey)
  sized.expect_playable()
  sized.expect_on_screen(".arrival .choices > *", 2)
}

type Situation = opening | refused | dead_end | replay | replay_over | won | won_with_help

// The ticket has a best on it throughout, which makes its tally as wide as it gets.
fn play_up_to(tab: BrowserTab, situation: Situation) {
  pull(tab, "e1 d6 b1")
  if situation == :won { return }
  tab.click("Play it again")
  match situation {
    :opening | :won => {}
    :refused => pull(tab, "d6")
    :dead_end | :replay | :replay_over => {
      tab.click("Hint")
      pull(tab, "f6 e1 d2 d2")
      if situation != :dead_end { tab.click("Show me") }
      if situation == :replay_over { wait(20s) }
    }
    :won_with_help => {
      tab.click("Hint")
      pull(tab, "e1 d6 b1")
    }
  }
}

test "on any sideways phone, all that's needed to play is always on the screen and uncovered" {
  set_time_limit(120s)
  situation = each(Situation.all)
  tab = open_sized("/?map=2", (800, 360)).tab
  play_up_to(tab, situation)
  for width in [568, 640, 740, 832, 833, 896, 956] {
    for height in [320, 360, 393, 440] {
      tab.resize(width, height)
      sized = SizedTab { tab, width, height }
      sized.expect_playable()
      expect not tab.overflows_horizontally(css("html"))

      if situation is :replay | :replay_over { sized.expect_on_screen(".resume", 1) }
      if situation is :replay_over | :won | :won_with_help { sized.expect_on_screen(".arrival", 1) }

      // Only the card lies over the map, and nothing lies over anything else.
      parts = tab.bounding_boxes(css(".masthead, .news, .controls button, .ticket"))
      map_and_card = tab.bounding_boxes(css(".board, .arrival"))
      for index, part in parts {
        expect not (parts[..index] + map_and_card).any(other => other.overlaps(part))
      }
    }
  }
}

test "the stamp for help keeps clear of the digits above it, and the label below" {
  tab = open_sized("/?map=3", each((667, 375), (568, 320), (390, 800))).tab
  tab.click("Hint")
  stamp = tab.bounding_box(css(".stamp"))
  for digits in tab.bounding_boxes(css(".tally dd")) {
    expect stamp.y - (digits.y + digits.height) >= 4.0
  }

  expect tab.bounding_box(css(".ticket .label")).y - (stamp.y + stamp.height) >= 4.0
}

test "the whole draft can be seen while any tile is chosen, with no scrolling from side to side" {
  set_time_limit(120s)
  sized = open_sized("/?workshop", each((390, 800), (800, 360), (667, 375), (568, 320), (360, 640)))
  for number in 1..=26 {
    sized.tab.click(css(".choice:nth-child({number}) [name='tool']"))
    sized.expect_on_screen(".square, .choice:nth-child({number}) [name='tool']", 43)
  }

  expect sized.tab.bounding_boxes(css(".square")).all(box => box.width >= 40.0)
  expect not sized.tab.overflows_horizontally(css("html"))
}

test "what Play it says can be seen along with the draft" {
  sized = open_sized("/?workshop", each((390, 800), (800, 360), (667, 375)))
  draw(sized.tab, alder_label, "b3")
  sized.tab.click("Play it")
  expect sized.tab.is_visible("The train must stand on loose track that joins.")
  sized.expect_on_screen(".square, .news", 43)
}

test "on a small phone, Play it's refusal is on the screen" {
  sized = open_sized("/?workshop", each((360, 640), (375, 553), (667, 330)))
  sized.tab.click("Play it")
  expect news(sized.tab) == "Add a station."
  sized.expect_on_screen(".news", 1)
  draw(sized.tab, alder_label, "e3")
  draw(sized.tab, "meadow", "a3")
  sized.tab.click("Play it")
  expect news(sized.tab) == "The train must stand on loose track that joins."
  sized.expect_on_screen(".news", 1)
}

const phone_sizes: List<(Int, Int)> = [
  (280, 653), (320, 454), (320, 568), (360, 560), (375, 553), (390, 664), (412, 780), (430, 932),
  (480, 270), (533, 320), (568, 260), (640, 300), (667, 330), (740, 360), (844, 340), (956, 440),
]

// The button is pressed by key with the page at its top, so nothing but its answer can scroll it.
fn expect_answer_on_every_phone(tab: BrowserTab, button: Str, selector: Str, answer: Str) {
  for (width, height) in phone_sizes {
    tab.resize(width, height)
    tab.focus(button)
    tab.scroll_by(button, 0.0, -2000.0)
    expect tab.bounding_box(css("html")).y == 0.0
    tab.press("enter")
    expect tab.texts(css(selector)) == [answer]
    SizedTab { tab, width, height }.expect_on_screen(selector, 1)
    expect not tab.bounding_box(css(selector)).overlaps(tab.bounding_box(css(".board")))
  }
}

fn design_with(flaw: Flaw) -> Design {
  match flaw {
    :no_station => Design.first()
    :off_the_track => drawn_on(little_map(), "a3", :lake)
    :rails_go_on => drawn_on(little_map(), "c3", :track(:across))
    :no_way => drawn_on(little_map(), "c1", :lake)
    :too_many_ways => crowded_map("a6")
  }
}

test "on any phone, the whole of each reason that Play it gives is on the screen" {
  set_time_limit(120s)
  flaw = each(Flaw.all)
  tab = open_sized("/?workshop", (360, 640)).tab
  tab.store(:local, draft_key, json.encode(design_with(flaw)))
  expect_answer_on_every_phone(tab, "Play it", ".news", words.explain_flaw(flaw))
}

test "on any phone, Copy link's answer is on the screen" {
  set_time_limit(120s)
  tab = open_sized("/?homemade={little_link}", (360, 640)).tab
  expect_answer_on_every_phone(tab, "Copy link", ".map-tools p", "The link is copied.")
}

test "a homemade map with the widest name fits as any other does, there and back from the workshop" {
  sized = open_sized("/?homemade={little_link}", each((390, 800), (800, 360), (667, 375)))
  sized.tab.click("Edit a copy")
  sized.expect_on_screen(".square", 42)
  sized.tab.type("Name", "W".repeat(30))
  sized.tab.click("Play it")
  sized.expect_playable()
  expect not sized.tab.overflows_horizontally(css("html"))
  expect not sized.tab.overflows_horizontally(css(".ticket h2"))
}

test "the masthead's buttons stay on the title's line, and its stops don't run into each other" {
  tab = open_sized("/", (1280, 800)).tab
  for (width, height) in [
    (320, 640), (360, 640), (420, 800), (560, 320), (833, 800), (1025, 800), (1366, 560),
    (1366, 660),
  ] {
    tab.resize(width, height)
    title = tab.bounding_box(css("h1"))
    expect tab.bounding_box(css(".tools")).y < title.y + title.height
    dots = tab.bounding_boxes(css(".dot"))
    for index in 1..dots.size {
      expect dots[index].x - dots[index - 1].x >= dots[index].width - 0.1
    }
  }
}

test "the page fits the window, and each button lies over its own tile" {
  tab = open_tab("/?map=12")
  tab.resize(each(320, 390, 840, 1280), 800)
  expect not tab.overflows_horizontally(css("html"))
  for (name, id) in [("a1", 0), ("g6", 41)] {
    button = tab.bounding_box(square(name))
    tile = tab.bounding_box(css("[data-tile='{id}'] .turf"))
    expect (button.x - tile.x).abs() < 2.0 and (button.y - tile.y).abs() < 2.0
  }
}

test "in the workshop, each arrow's button lies at the far end of its own row" {
  sized = open_sized("/?workshop", each((390, 800), (800, 360), (1280, 800)))
  sized.tab.click("Turn row 6, which slides west")
  for (label, name, side) in [
    ("Turn row 1, which slides west", "g1", 1.0),
    ("Turn row 6, which slides east", "a6", -1.0),
  ] {
    (arrow, end) = (sized.tab.bounding_box(label), sized.tab.bounding_box(square(name)))
    between = side * (arrow.x + arrow.width / 2.0 - (end.x + end.width / 2.0))
    expect (between - (arrow.width + end.width) / 2.0).abs() < 1.0
    expect (arrow.y - end.y).abs() < 1.0 and (arrow.height - end.height).abs() < 1.0
  }
}
