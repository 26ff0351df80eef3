// Making a pull, and seeing it play out.
import test_tabs { BrowserTab, css, open_tab, wait }
import ../helpers/player { drawn_at, engine_at, news, open_map, pull, pulls, square }

with test_tabs

test "a pull lays the tile, slides its row, fills the far end and moves the train" {
  tab = open_tab("/")
  pull(tab, "e5")
  expect drawn_at(tab, 32) == "translate(250.0 250.0)"
  expect drawn_at(tab, 31) == "translate(350.0 450.0)"
  expect drawn_at(tab, 33) == "translate(450.0 450.0)"
  expect drawn_at(tab, 34) == "translate(550.0 450.0)"
  expect drawn_at(tab, 16) == "translate(650.0 450.0)"
  expect engine_at(tab) == "translate(350.0 250.0) rotate(0.0)"
  expect pulls(tab) == "1" and news(tab) == "The train ran 2 tiles."
}

test "the passengers leave their platform for the coach" {
  tab = open_tab("/")
  expect tab.count(css(".rider")) == 0 and tab.count(css(".station.served")) == 0
  pull(tab, "e5 c2")
  expect tab.count(css(".rider.alder")) == 2 and tab.count(css(".station.served")) == 1
  expect tab.texts(css(".stop .count")) == ["2 aboard"]
  expect news(tab) == "Everyone is aboard!"
}

test "a tile that can't be pulled says why, and costs nothing" {
  tab = open_tab("/")
  pull(tab, "d1")
  expect news(tab) == "Those rails wouldn't join. The next tile needs a rail on its west side."
  pull(tab, "d3")
  expect news(tab) == "The train is on that row, so it can't slide."
  pull(tab, "f3")
  expect news(tab) == "You can't borrow Alder station. Only loose track comes out."
  expect pulls(tab) == "0" and tab.is_disabled("Undo")
}

test "a second click is ignored while the first is playing out" {
  tab = open_tab("/")
  tab.click(square("e5"))
  wait(300ms)
  expect tab.count(css(".shadow")) == 1 and tab.count(css(".open")) == 0
  tab.click(square("c2"))
  wait(5s)
  expect pulls(tab) == "1" and tab.count(css(".shadow")) == 0
}

test "passengers wait until the train gets to them" {
  tab = open_tab("/")
  pull(tab, "e5")
  tab.click(square("c2"))
  wait(1s)
  expect tab.texts(css(".stop .count")) == ["2 waiting"]
  wait(1s)
  expect tab.texts(css(".stop .count")) == ["2 aboard"]
}

test "a dead end is explained, and Undo is urged" {
  tab = open_tab("/?map=2")
  pull(tab, "f6 e1 d2")
  expect tab.count(css(".urged")) == 0
  pull(tab, "d2")
  expect news(tab)
    == "The train ran 1 tile. It has come to the edge of the map. Undo a pull, or start over."
  expect tab.texts(css(".urged")) == ["Undo"] and tab.count(css(".open")) == 0
}

test "with reduced motion, a double click doesn't also pull the tile that slides under it" {
  tab = open_tab("/?map=2")
  tab.set_reduced_motion(true)
  tab.double_click(square("d2"))
  expect pulls(tab) == "1"
}

type Gesture = click | double_click | tap | enter | held_enter | space

fn choose(tab: BrowserTab, target: Str, gesture: Gesture) {
  match gesture {
    :click => tab.click(target)
    :double_click => tab.double_click(target)
    :tap => tab.tap(target)
    :enter => tab.press_in(target, "enter")
    :held_enter => {
      tab.focus(target)
      tab.key_down("enter")
      tab.key_repeat("enter")
      tab.key_up("enter")
    }
    :space => tab.press_in(target, "space")
  }
}

test "each way of choosing a tile makes just one pull, with or without the animation" {
  set_time_limit(120s)
  gesture = each(Gesture.all)
  tab = open_map(2)
  tab.set_reduced_motion(each(false, true))

  // Track that can be pulled slides into this square, and then a station, which can't.
  for count in ["1", "2"] {
    choose(tab, square("d2"), gesture)
    wait(3s)
    expect pulls(tab) == count and news(tab) == "The train ran 1 tile."
  }
}

test "neither a win nor a dead end is announced until the train has stopped" {
  (map, earlier, last, sign) = each((1, "c2", "e5", ".arrival"), (2, "f6 e1 d2", "d2", ".urged"))
  tab = open_map(map)
  pull(tab, earlier)
  tab.click(square(last))
  wait(1s)
  expect tab.count(css(sign)) == 0
  wait(4s)
  expect tab.count(css(sign)) == 1
}
