import ./sketch { Siding }
import ./solver

// Alder is three straights away.
fn halt() -> Railway {
  text = """
    < . ─ . ┐ . . .
    > . ─ . ─ . . .
    < ─ ─ . . . A .
    > . . . . . . .
    < ─ . . . . . .
    > . . . . . . .
    """
  sketch.read(text, Siding { tail: Cell(2, 0), entry: :west }) else panic("a bad sketch")
}

const straights: List<Cell> = [Cell(0, 1), Cell(4, 0), Cell(1, 1)]

test "a journey is recorded only if it's legal and complete" {
  expect Puzzle.of(halt(), straights)?.journey == straights
  expect Puzzle.of(halt(), []) is none
  expect Puzzle.of(halt(), straights[..2]) is none
  expect Puzzle.of(halt(), [Cell(2, 0)] + straights) is none
  expect Puzzle.of(halt(), straights + [Cell(1, 3)]) is none
}

test "the solver finds the shortest journey, if it's allowed enough pulls" {
  journey = solver.shortest_journey(halt(), 5) else panic("there's a journey")
  expect journey.size == 3 and Puzzle.of(halt(), journey) is not none
  expect solver.shortest_journey(halt(), 2) is none
}

test "a journey isn't recorded if it leaves out a second platform of the same name" {
  text = """
    < . ─ . . . . a
    > . . . . . . .
    < ─ ─ . A . . .
    > . . . . . . .
    < . . . . . . .
    > . . . . . . .
    """
  start = sketch.read(text, Siding { tail: Cell(2, 0), entry: :west })
  expect not (start is some(railway) and Puzzle.of(railway, [Cell(0, 1)]) is not none)
}

test "a search gives up just when its next pull would take it over its steps" {
  // Four straights and a curve can be laid first, and each takes the train one tile on.
  expect solver.search(halt(), 1, 55) is none
  expect solver.search(halt(), 1, 54) fails solver.TooManyWays {}
}

test "a search with a limit either gives up, or answers as one without does" (most_steps: u16) {
  journey = solver.search(halt(), 5, Int(most_steps)) catch _ {
    expect most_steps < 2000
    return
  }

  expect journey == solver.shortest_journey(halt(), 5)
}
