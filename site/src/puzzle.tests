import ./helpers/samples { halt }
import ./sketch { Siding }

const straights: List<Cell> = [Cell(0, 1), Cell(4, 0), Cell(1, 1)]

test "a journey is recorded only if it's legal and complete" {
  expect Puzzle.of(halt(), straights)?.journey == straights
  expect Puzzle.of(halt(), []) is none
  expect Puzzle.of(halt(), straights[..2]) is none
  expect Puzzle.of(halt(), [Cell(2, 0)] + straights) is none
  expect Puzzle.of(halt(), straights + [Cell(1, 3)]) is none
}

test "a journey isn't recorded if it leaves out a second platform of the same name" {
  text = """
    < . ─ . . . . a
    > . . . . . . .
    < ─ ─ . A . . .
    > . . . . . . .
    < . . . . . . .
    > . . . . . . .
    """
  start = sketch.read(text, Siding { tail: Cell(2, 0), entry: :west })
  expect not (start is some(railway) and Puzzle.of(railway, [Cell(0, 1)]) is not none)
}
