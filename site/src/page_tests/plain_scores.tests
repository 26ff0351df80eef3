// A plain version of the rules for help and scores, which the page is played beside.
import random { Rng }
import test_tabs { BrowserTab, css, wait }
import ../atlas
import ../grid { Cell, all_cells }
import ../helpers/plain_railway { Plain }
import ../helpers/player { best, is_helped_win, open_map, pulls, says_helped, square_at }
import ../puzzle { Puzzle }

with test_tabs

data Journey { pulls: List<Cell> = [], is_helped: Bool = false }

// `replay` has the pulls of the replay's game, while that's on the table in place of `own`.
// `dropped` has the journeys that Undo can bring back, oldest first.
data Visit {
  tab: BrowserTab,
  puzzle: Puzzle,
  own: Journey = Journey {},
  dropped: List<Journey> = [],
  replay: List<Cell>? = none,
  best: Int? = none,
  is_finished: Bool = false,
}

type Step = pull | hint | undo | start_over | reload | other_map | watch | stop_at_once | go_back

test "through any run of help and interruptions, only a win without help changes the score" {
  set_time_limit(120s)
  play_at_random(each(1..=8), Step.all)
}

test "through any run of Start overs and Undos, each journey comes back in turn with its help" {
  set_time_limit(120s)
  often: List<Step> = [:start_over, :start_over, :undo, :undo, :undo, :undo]
  play_at_random(each(1..=6), often + often + [:hint, :hint, :stop_at_once, :go_back])
}

// Two steps in five are pulls, and the rest are drawn from `steps`.
fn play_at_random(seed: Int, steps: [Step]) {
  number = 1 + seed % 2
  tab = open_map(number)
  var visit = Visit { tab, puzzle: atlas.chapters[number - 1].puzzle() }
  var rng = random.new(seed)
  for _ in 0..50 {
    visit.take_step(if rng.below(5) < 2 { :pull } else { steps[rng.below(steps.size)] }, edit rng)
    visit.expect_shown()
  }
}

fn Visit.on_table(self) -> List<Cell> { @replay else @own.pulls }

fn Visit.railway(self, journey: [Cell]) -> Plain {
  var plain = plain_railway.from(@puzzle.start)
  for gap in journey {
    plain = plain.after(gap.row, gap.column) else panic("a refused pull")
  }

  plain
}

fn Visit.wins(self, journey: [Cell]) -> Bool { @railway(journey).waiting.is_empty() }

// Whatever sets a journey aside is the end of one that's won, and of any that were dropped.
fn Visit.set_aside(edit self) {
  if @wins(@own.pulls) { @own = Journey {} }
  @dropped = []
  @replay = none
}

fn Visit.take_step(edit self, step: Step, edit rng: Rng) {
  match step {
    :pull => if @any_pull(edit rng) is some(gap) { @pull(gap) }
    :hint => {
      @tab.press("h")
      if @tab.count(css(".hinted")) == 1 and @replay is none { @own.is_helped = true }
    }
    :undo => {
      @tab.press("z")
      if edit @replay is some(replayed) {
        _ = replayed.pop()
      } else if @own.pulls.pop() is none and @dropped.pop() is some(back) {
        @own = Journey { pulls: back.pulls, is_helped: back.is_helped or @own.is_helped }
      }
    }
    :start_over => {
      @tab.press("r")
      if not @own.pulls.is_empty() { @dropped.push(@own) }
      if @wins(@own.pulls) { @dropped = [] }
      @own = Journey {}
      @replay = none
    }
    :reload => {
      @tab.reload()
      @tab.set_frame_rate(4)
      @set_aside()
    }
    :other_map => {
      @tab.click("Map 3, The Wandering Platform")
      @tab.press("h")
      @tab.back()
      @set_aside()
    }
    :watch | :stop_at_once => {
      @tab.click("Show me")
      if step == :watch { wait(20s) } else { @tab.click("Stop") }
      @set_aside()
      @replay = if step == :watch { @puzzle.journey } else { [] }
    }
    :go_back => if @can_go_back() {
      @tab.click("Back to my journey")
      @replay = none
    }
  }
}

fn Visit.can_go_back(self) -> Bool { @replay is not none and @own != Journey {} }

// This follows the recorded journey more often than not, so that many games are won.
fn Visit.any_pull(self, edit rng: Rng) -> Cell? {
  made = @on_table()
  plain = @railway(made)
  allowed = all_cells.filter(cell => plain.after(cell.row, cell.column) is not none)
  if @puzzle.journey.get(made.size) is some(gap) and allowed.has(gap) and rng.below(5) > 0 {
    return gap
  }

  rng.choice(allowed)
}

fn Visit.pull(edit self, gap: Cell) {
  @tab.click(square_at(gap))
  wait(5s)
  if @replay.take() is some(replayed) { @own = Journey { pulls: replayed, is_helped: true } }
  @own.pulls.push(gap)
  if not @wins(@own.pulls) { return }
  @is_finished = true
  if not @own.is_helped { @best = min(@own.pulls.size, @best else @own.pulls.size) }
}

fn Visit.expect_shown(self) {
  expect pulls(@tab) == "{@on_table().size}"
  expect says_helped(@tab) == @own.is_helped
  expect @tab.is_visible("Back to my journey") == @can_go_back()
  expect @tab.is_enabled("Start over") == (@replay is not none or @own != Journey {})
  expect @tab.is_enabled("Undo") == (@on_table().size + @dropped.size > 0)
  expect best(@tab) == @best.map(count => "{count}")
  expect @tab.count(css("nav .finished")) == if @is_finished { 1 } else { 0 }
  expect @tab.count(css("nav .lit")) == (@best.map(count => @stars(count)) else 0)
  if @replay is none and @wins(@own.pulls) {
    if @own.is_helped {
      expect is_helped_win(@tab, @own.pulls.size)
    } else {
      expect @tab.count(css(".arrival .lit")) == @stars(@own.pulls.size)
    }
  }
}

fn Visit.stars(self, count: Int) -> Int {
  match count - @puzzle.par() {
    0 => 3
    1 | 2 => 2
    else => 1
  }
}
