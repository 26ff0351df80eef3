// What Hint marks and says. What it costs is in help.tests.
import test_tabs { css, open_tab, wait }
import ../helpers/player { is_helped_win, is_hinted, news, open_map, pull }
import ../helpers/samples { known_pars }

with test_tabs

test "following the hints wins each map at par" {
  set_time_limit(120s)
  number = each(1..=12)
  tab = open_map(number)
  par = known_pars[number - 1]
  for _ in 0..par {
    tab.click("Hint")
    tab.click(css(".hinted"))
    wait(5s)
  }

  expect is_helped_win(tab, par) and tab.count(css(".lit")) == 0 and tab.is_disabled("Hint")
  expect tab.count(css(".stop")) == tab.count(css(".stop.served"))
}

test "a hint is for the map as it now stands, and goes when that changes" {
  tab = open_tab("/?map=3")
  pull(tab, "e3 g1 b6")
  tab.click("Hint")
  expect news(tab) == "Pull the marked tile, at row 2, column 5. You can finish in 1 pull."
  expect is_hinted(tab, "e2")
  tab.click("Undo")
  expect tab.count(css(".hinted")) == 0
}

test "a hint goes once a pull is made" {
  tab = open_map(3)
  tab.click("Hint")
  expect tab.count(css(".hinted")) == 1
  pull(tab, "g1")
  expect tab.count(css(".hinted")) == 0
}

test "a hint says so when it finds no way to finish" {
  tab = open_tab("/?map=2")
  pull(tab, "f6 e1 d2")
  tab.click("Hint")
  expect news(tab) == "There's no way to finish from here within 4 pulls. Undo one, and ask again."
  expect tab.count(css(".hinted")) == 0
}

test "a hint looks as far ahead as par plus one, and no further" {
  tab = open_map(2)
  pull(tab, "d2")
  tab.click("Hint")
  expect tab.texts(css("#par")) == ["3"]
  expect news(tab) == "Pull the marked tile, at row 1, column 5. You can finish in 4 pulls."

  // The shortest way on from here takes eight pulls.
  tab.visit("/?map=8")
  pull(tab, "c5 e2")
  tab.click("Hint")
  expect tab.texts(css("#par")) == ["6"] and tab.count(css(".hinted")) == 0
  expect news(tab) == "There's no way to finish from here within 7 pulls. Undo one, and ask again."
}
