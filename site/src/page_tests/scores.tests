// Winning a map: its card, its stars and its best.
import test_tabs { css, open_tab, wait }
import ../atlas
import ../game { stars_for }
import ../helpers/player { hurry, news, open_map, pull, pulls, square, stop_label }
import ../helpers/samples { known_pars }
import ../helpers/saved { open_with_saved, progress_key }

with test_tabs

test "finishing at par earns three stars, and leads on to the next map" {
  tab = open_tab("/")
  pull(tab, "c2 e5")
  expect tab.texts(css(".verdict")) == ["2 pulls, and it can't be done in fewer."]
  expect tab.count(css(".arrival .lit")) == 3
  tab.click("Next map")
  expect tab.address() == "/?map=2" and tab.texts(css(".ticket h2")) == ["Round the Bend"]
  expect pulls(tab) == "0" and tab.is_disabled("Undo") and tab.count(css(".arrival")) == 0
  expect tab.is_visible("Map 1, First Light, 3 of 3 stars")
  tab.back()
  expect tab.texts(css(".ticket h2")) == ["First Light"] and tab.texts(css("#best")) == ["2"]
}

test "a longer journey earns fewer stars, and never replaces a better one" {
  tab = open_map(3)
  pull(tab, "e3 g1 b6 e2")
  expect tab.texts(css(".verdict")) == ["4 pulls. It can be done in 3."]
  expect tab.count(css(".arrival .lit")) == 2 and tab.texts(css("#best")) == ["4"]
  expect stop_label(tab) == "Map 3, The Wandering Platform, 2 of 3 stars"
  tab.click("Play it again")
  pull(tab, "e3 b6 e6")
  tab.click("Play it again")
  pull(tab, "e3 g1 b6 e2")
  expect tab.texts(css("#best")) == ["3"]
  expect tab.is_visible("Map 3, The Wandering Platform, 3 of 3 stars")
}

test "a win counts even if the player leaves before the train gets in" {
  tab = open_tab("/")
  pull(tab, "c2")
  tab.click(square("e5"))
  wait(200ms)
  tab.click("Map 4, Second Hand")
  wait(5s)
  expect tab.count(css(".arrival")) == 0 and tab.texts(css("#par")) == ["5"]
  expect news(tab) == "Choose a glowing tile to lay it before the engine."
  expect tab.is_visible("Map 1, First Light, 3 of 3 stars")
}

test "each map leads on to the next, and the last to an uncharted one" {
  set_time_limit(120s)
  tab = open_map(11)
  pull(tab, atlas.chapters[10].journey)
  expect not tab.is_visible("A new map")
  tab.click("Next map")
  expect tab.address() == "/?map=12" and tab.texts(css(".ticket .label")) == ["Map 12 of 12"]
  pull(tab, atlas.chapters[11].journey)
  expect tab.texts(css(".arrival .choices > *")) == ["A new map", "Play it again"]
  tab.click("A new map")
  expect tab.address().starts_with("/?uncharted=")
}

test "the card that's shown for a win keeps to the half of the map that the engine isn't in" {
  // These journeys end in the third row and the fourth.
  (number, high_cards) = each((1, 0), (6, 1))
  tab = open_map(number)
  pull(tab, atlas.chapters[number - 1].journey)
  expect tab.count(css(".arrival")) == 1 and tab.count(css(".arrival.high")) == high_cards
}

test "two tabs that win at the same time keep each other's scores" {
  (first, second) = (open_map(1), open_tab("/?map=2"))
  pull(first, "c2")
  pull(second, "e1 d6")
  first.click(square("e5"))
  second.click(square("b1"))
  wait(5s)
  for tab in [first, second, open_tab("/")] { expect tab.count(css("nav .lit")) == 6 }
}

test "the game can be won though its saved scores are damaged, or can't be written" {
  tab = open_with_saved(progress_key, each("not JSON", `{"best":[[0,1],[99,1]]}`))
  hurry(tab)
  tab.set_storage_full(each(false, true))
  expect tab.count(css("nav .lit")) == 0
  pull(tab, "c2 e5")
  expect tab.count(css(".arrival .lit")) == 3 and news(tab) == "Everyone is aboard!"
}

test "a saved best that's below par counts as none, and the next win replaces it" {
  tab = open_with_saved(progress_key, "\{\"best\":[[1,2],[2,{each(-5, 2)}]]}")
  expect tab.address() == "/?map=2" and tab.count(css("#best")) == 0
  expect stop_label(tab) == "Map 2, Round the Bend"
  expect tab.count(css("nav .lit")) == 3 and tab.count(css("nav .finished")) == 1
  hurry(tab)
  pull(tab, "e1 d6 b1")
  expect tab.texts(css("#best")) == ["3"]
  tab.visit("/?map=1")
  expect tab.texts(css("#best")) == ["2"] and tab.is_visible("Map 2, Round the Bend, 3 of 3 stars")
}

test "whatever is saved, the page shows just those bests that a journey could have earned" {
  set_time_limit(120s)

  // Over the turns, each map has each of these counts saved for it.
  turn = each(0..8)
  counts: List<Int?> = List.filled_by(12, index => {
    par = known_pars[index]
    choices: List<Int?> = [
      none,
      par,
      par + 1,
      par - 1,
      par + 3,
      0,
      Int.max_value(),
      Int.min_value(),
    ]
    choices[(index + turn) % 8]
  })

  var entries = List<Text>()
  for index, count in counts {
    if count is some(best) { entries.push("[{index + 1},{best}]") }
  }

  tab = open_with_saved(progress_key, "\{\"best\":[{entries.join(",")}]}")
  opened = tab.address()
  var left_to_finish = List<Int>()
  for index, par in known_pars {
    stop = "nav a[href='?map={index + 1}']"
    tab.click(css(stop))
    if counts[index] is some(best) and best >= par {
      expect tab.texts(css("#best")) == ["{best}"]
      expect tab.count(css("{stop}.finished .lit")) == stars_for(best, par)
    } else {
      expect tab.count(css("#best, {stop}.finished, {stop} .lit")) == 0
      left_to_finish.push(index + 1)
    }
  }

  expect opened == "/?map={left_to_finish.first() else 1}"
}
