// The whole page, under clicks and keys at random. Each of its subjects has a file in page_tests/.
import test_tabs { css, open_tab }
import ./helpers/samples { little_link }

with test_tabs

test "no run of clicks and keys makes the page panic or lose a tile" {
  set_time_limit(120s)
  tab = open_tab("/?map={each(3, 7, 12)}")
  tab.run_random_steps(60)
  expect tab.count(css(".tile")) == 42
}

test "no run of clicks and keys in the workshop or on a homemade map makes the page panic" {
  set_time_limit(120s)
  tab = open_tab("/?homemade={little_link}")
  if each(false, true) { tab.click("Edit a copy") }
  tab.run_random_steps(80)
  expect tab.count(css(".tile")) == 42
}
