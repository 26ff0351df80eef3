// The page is played beside the plain rules, through pulls, Undo and interruptions.
import random { Rng }
import test_tabs { BrowserTab, css, open_tab, wait }
import ../atlas
import ../design { Design }
import ../grid { Cell, all_cells }
import ../helpers/plain_railway { Plain }
import ../helpers/player {
  is_glowing, open_hurried, open_map, padlocked_rows, pull, pulls, square_at,
}
import ../helpers/samples { drawn_on, little_map, with_train }
import ../outing { Outing, Place }

with test_tabs

type Step = pull(Cell) | undo_midway(Cell) | undo | start_over

// A game that's played on the page and by the plain rules at once. `earlier` is what Undo goes
// back to, and `dropped` has both as they were before each Start over.
data Match {
  tab: BrowserTab,
  plain: Plain,
  earlier: List<Plain> = [],
  dropped: List<(Plain, List<Plain>)> = [],
}

test "the page shows what the plain rules say, through a wandering game and then a winning one" {
  set_time_limit(120s)
  number = each(1..=12)
  puzzle = atlas.chapters[number - 1].puzzle()
  var game = Match { tab: open_map(number), plain: plain_railway.from(puzzle.start) }
  var rng = random.new(number)
  for _ in 0..20 { game.make(any_step(game.plain, edit rng)) }
  game.make(:start_over)
  for gap in puzzle.journey { game.make(:pull(gap)) }
  expect game.plain.waiting.is_empty() and game.tab.count(css(".arrival .lit")) == 3
}

type Interruption = reload | new_tab | other_map | other_tab | replay(Duration) | stopped_replay

const interruptions: List<Interruption> = [
  :reload,
  :new_tab,
  :other_map,
  :other_tab,
  :replay(0s),
  :replay(2s),
  :replay(30s),
  :stopped_replay,
]

// Its train starts on a curve and a crossing, as none does on any other kind of map.
fn round_a_bend() -> Design {
  bend = drawn_on(drawn_on(little_map(), "a3", :track(:south_east)), "a4 b3 g2", :track(:crossing))
  with_train(bend, "b3", :east, 2).named()
}

test "whatever interrupts a game, the player gets it back, with all that they could undo" {
  set_time_limit(120s)
  (seed, place) = each(
    (1, Place.chapter(3)),
    (2, Place.chapter(12)),
    (3, Place.uncharted(2)),
    (4, Place.homemade(round_a_bend())),
  )
  start = Outing(place).puzzle.start
  var game = Match { tab: open_hurried("/{place.address()}"), plain: plain_railway.from(start) }
  var rng = random.new(seed)
  for interruption in rng.sample(interruptions + interruptions, 2 * interruptions.size) {
    game.make(any_step(game.plain, edit rng))
    if game.plain.waiting.is_empty() { game.make(:undo) }
    game.interrupt(interruption)
    expect pulls(game.tab) == "{game.earlier.size}"
    expect_shown(game.tab, game.plain)
  }

  while not game.earlier.is_empty() { game.make(:undo) }
}

test "on every kind of map, Undo shows each dropped journey just as it was" {
  set_time_limit(120s)
  place = each(Place.chapter(12), Place.uncharted(2), Place.homemade(round_a_bend()))
  start = Outing(place).puzzle.start
  var game = Match { tab: open_hurried("/{place.address()}"), plain: plain_railway.from(start) }
  var rng = random.new(5)
  for _ in 0..3 {
    for _ in 0..5 { game.make(any_step(game.plain, edit rng)) }
    if game.plain.waiting.is_empty() { game.make(:undo) }
    game.make(:start_over)
  }

  expect game.dropped.size >= 2
  while game.earlier.size + game.dropped.size > 0 { game.make(:undo) }
  expect game.tab.is_disabled("Undo")
}

fn Match.interrupt(edit self, interruption: Interruption) {
  address = @tab.address()
  match interruption {
    :reload => @tab.reload()
    :new_tab => {
      @tab.close()
      @tab = open_tab(address)
      @tab.set_frame_rate(4)
    }
    :other_map => {
      @tab.click("Map 2, Round the Bend")
      @tab.press("r")
      pull(@tab, "f6")
      @tab.back()
    }
    :other_tab => {
      open_tab(address).close()
      @tab.reload()
    }
    :replay(_) | :stopped_replay if @earlier.is_empty() => {}  // There's no journey to go back to.
    :replay(time) => {
      @tab.click("Show me")
      wait(time)
      @tab.click("Back to my journey")
    }
    :stopped_replay => {
      @tab.click("Show me")
      wait(5s)
      @tab.click("Stop")
      @tab.click(css(".square[aria-label*='engine']"))  // This is refused.
      @tab.press("z")
      @tab.reload()
    }
  }
}

fn any_step(plain: Plain, edit rng: Rng) -> Step {
  gap = rng.choice(allowed(plain)) else return :undo
  match rng.below(10) {
    0 => :undo
    1 => :undo_midway(gap)
    2 | 3 => :pull(all_cells[rng.below(all_cells.size)])  // This one is nearly always refused.
    else => :pull(gap)
  }
}

fn Match.make(edit self, step: Step) {
  match step {
    :pull(gap) => @click(gap)
    :undo_midway(gap) => {
      @click(gap)
      wait(600ms)
      @undo()
    }
    :undo => @undo()
    :start_over => {
      @tab.press("r")
      if not @earlier.is_empty() { @dropped.push((@plain, @earlier)) }
      if @plain.waiting.is_empty() { @dropped = [] }
      while @earlier.pop() is some(before) { @plain = before }
    }
  }

  wait(10s)
  expect pulls(@tab) == "{@earlier.size}"
  expect_shown(@tab, @plain)
}

fn Match.click(edit self, gap: Cell) {
  @tab.click(square_at(gap))
  next = @plain.after(gap.row, gap.column) else return
  @earlier.push(replace(edit @plain, next))
}

fn Match.undo(edit self) {
  @tab.press("z")
  if @earlier.pop() is some(before) {
    @plain = before
  } else if @dropped.pop() is some((plain, earlier)) {
    @plain = plain
    @earlier = earlier
  }
}

fn allowed(plain: Plain) -> List<Cell> {
  all_cells.filter(cell => plain.after(cell.row, cell.column) is not none)
}

fn expect_shown(tab: BrowserTab, plain: Plain) {
  tiles = all_cells.map(cell => {
    transform = "translate({cell.column * 100 + 50}.0 {cell.row * 100 + 50}.0)"
    ".tile[data-tile='{plain.rows[cell.row][cell.column].id}'][transform='{transform}']"
  })

  expect tab.count(css(tiles.join(", "))) == 42 and tab.count(css(".tile")) == 42

  open = allowed(plain)
  expect tab.count(css(".open")) == open.size
  for cell in open { expect is_glowing(tab, cell) }

  rows: List<Int> = [1, 2, 3, 4, 5, 6]
  expect padlocked_rows(tab) == rows.filter(row => plain.cars.any(car => car.0 == row - 1))

  expect tab.count(css(".car")) == plain.cars.size
  for index, car in plain.cars.reversed() { expect square_under(tab, index) == car }

  expect tab.count(css(".stop:not(.served)")) == plain.waiting.size
  for station in plain.waiting { expect tab.count(css(".{station.name}.served")) == 0 }

  expect tab.count(css(".rider")) == tab.count(css(".station.served .traveler"))

  expect tab.count(css(".arrival")) == if plain.waiting.is_empty() { 1 } else { 0 }
  expect tab.count(css(".site"))
    == if plain.ahead() is none or plain.waiting.is_empty() { 0 } else { 1 }
  expect tab.count(css(".urged")) == if open.is_empty() and plain.waiting.size > 0 { 1 } else { 0 }
}

// The row and the column that a car's middle is over. The engine's index is 0.
fn square_under(tab: BrowserTab, index: Int) -> (Int, Int)? {
  transform = try tab.attribute(css(".engine{" + .car".repeat(index)}"), "transform")
  [x, y, ..] = (try transform.strip_prefix("translate(")).words().list() else return none
  (try y.cut('.').0.to_int() / 100, try x.cut('.').0.to_int() / 100)
}
