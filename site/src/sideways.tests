// The page on a phone that's held sideways.
import test_tabs { BrowserTab, css, open_blank_tab }
import ./atlas
import ./player { hurry, pull }

with test_tabs

data Phone { tab: BrowserTab, width: Int, height: Int }

fn open_sideways(address: Str, size: (Int, Int)) -> Phone {
  (width, height) = size
  tab = open_blank_tab()
  tab.resize(width, height)
  tab.visit(address)
  hurry(tab)
  Phone { tab, width, height }
}

// Expects that many elements, each of them inside a window that hasn't been scrolled.
fn Phone.expect_on_screen(self, selector: Str, count: Int) {
  page = @tab.bounding_box(css("html"))
  expect page.x == 0.0 and page.y == 0.0
  boxes = @tab.bounding_boxes(css(selector))
  expect boxes.size == count
  for box in boxes {
    expect box.x >= 0.0 and box.x + box.width <= F64(@width)
    expect box.y >= 0.0 and box.y + box.height <= F64(@height)
  }
}

fn Phone.expect_playable(self) {
  @expect_on_screen(".square", 42)
  @expect_on_screen(".news, #pulls", 2)
  @expect_on_screen(".controls button:not(.resume)", 4)
  expect @tab.bounding_boxes(css(".square")).all(box => box.width >= 40.0)
}

test "a game can be played to its end without scrolling" {
  set_time_limit(120s)
  number = each(3, 12)
  phone = open_sideways("/?map={number}", each((800, 360), (844, 390), (667, 375)))
  phone.expect_playable()
  phone.tab.click("Hint")
  phone.expect_playable()
  pull(phone.tab, atlas.chapters[number - 1].journey)
  phone.expect_playable()
  phone.expect_on_screen(".arrival .choices > *", 2)
}
