// Finds journeys by trying every pull. Hints and pars rest on its claims.
import ./grid { Cell, all_cells }
import ./puzzle { wins }
import ./railway { Move, Railway }

pub fn open_pulls(railway: Railway) -> List<Cell> {
  claim every cell: Cell { result.has(cell) == (railway.refusal(cell) is none) }

  all_cells.filter(cell => railway.refusal(cell) is none)
}

// Whether every way to win takes at least this many pulls.
pub spec fn takes_at_least(railway: Railway, least: Int) -> Bool {
  every pulls: List<Cell> {
    if wins(railway, pulls) { pulls.size >= least }
  }
}

// A search's work is counted in steps, and not in time, so that every device gives up alike. Trying
// a pull takes this many, and one more for each tile that the train runs.
const steps_per_pull = 10

// What's left for a search to spend, or none if there's no limit.
type Allowance { steps: Int? }

pub data TooManyWays {}

fn Allowance.spend(edit self, move: Move) {
  left = @steps else return
  cost = steps_per_pull + move.route.size
  if cost > left { fail TooManyWays {} }
  @steps = left - cost
}

// The fewest pulls that collect everyone, or none if that would take more than `most_pulls`.
pub fn shortest_journey(railway: Railway, most_pulls: Int) -> List<Cell>? {
  claim if result is some(journey) {
    wins(railway, journey) and journey.size <= most_pulls and takes_at_least(railway, journey.size)
  }

  claim if result is none { takes_at_least(railway, most_pulls + 1) }

  search(railway, most_pulls, none) catch _ { panic("a search with no limit doesn't give up") }
}

// The same, but it fails if finding out would take more than `most_steps`.
pub fn search(railway: Railway, most_pulls: Int, most_steps: Int?) -> List<Cell>? {
  claim if succeeds and result is some(journey) {
    wins(railway, journey) and journey.size <= most_pulls and takes_at_least(railway, journey.size)
  }

  claim if succeeds and result is none { takes_at_least(railway, most_pulls + 1) }

  var allowance = Allowance { steps: most_steps }
  for limit in 0..=most_pulls {
    if journey_within(railway, limit, edit allowance) is some(journey) { return journey }
  }

  none
}

fn journey_within(railway: Railway, limit: Size, edit allowance: Allowance) -> List<Cell>? {
  claim if succeeds and result is some(journey) { wins(railway, journey) and journey.size <= limit }
  claim if succeeds and result is none { takes_at_least(railway, limit + 1) }

  if railway.is_complete() { return [] }
  if limit == 0 { return none }
  open = open_pulls(railway)
  for tried, gap in open {
    invariant every other in open[..tried] { leaves_at_least(railway, other, limit) }

    var after = copy railway
    move = after.pull(gap) catch _ { panic("an open pull isn't refused") }
    allowance.spend(move)
    if journey_within(after, limit - 1, edit allowance) is some(rest) { return [gap] + rest }
  }

  proof one_more_than_any_pull_leaves(railway, limit)
  none
}

spec fn leaves_at_least(railway: Railway, gap: Cell, least: Int) -> Bool {
  if railway.after(gap) is some((next, _)) { takes_at_least(next, least) }
}

proof fn one_more_than_any_pull_leaves(railway: Railway, least: Int) {
  require not railway.is_complete()
  require every gap: Cell { leaves_at_least(railway, gap, least) }
  claim takes_at_least(railway, least + 1)
}
