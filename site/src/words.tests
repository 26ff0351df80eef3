import ./puzzle { Puzzle }
import ./sketch { Siding }
import ./tile { Rails }

// The train is in the third row and faces east. The curve at a4 wins, and the straight at a1
// takes it on toward the lake.
const fork = """
  < ─ . . . . . .
  > . . a . . . .
  < ─ ─ . o . . .
  > ┘ . . . . . .
  < . . . . . . .
  > . . . . . . .
  """

fn game_on(map: Str) -> Game {
  start = sketch.read(map, Siding { tail: Cell(2, 0), entry: :west }) else panic("a bad sketch")
  Game(Puzzle.of(start, [Cell(3, 0)]) else panic("the curve wins"))
}

fn report_of(edit game: Game, gap: Cell) -> Text {
  before = copy game.railway
  move = game.pull(gap) catch _ { panic("the pull is allowed") }
  report(move, before, game)
}

fn why_not(game: Game, gap: Cell) -> Text? {
  explain(try game.railway.refusal(gap), game.railway, gap)
}

test "a dead end, and a pull that's refused there, name what's in the way" {
  var game = game_on(fork)
  expect report_of(edit game, Cell(0, 0))
    == "The train ran 1 tile. It can't get past the lake. Undo a pull, or start over."
  expect why_not(game, Cell(3, 0))
    == "That would leave the lake before the engine, and you can't build there."
}

test "a train that runs to the edge has nowhere to lay track" {
  var game = game_on(fork.replace("o . . .", "─ ─ ─ ─"))
  expect report_of(edit game, Cell(0, 0))
    == "The train ran 5 tiles. It has come to the edge of the map. Undo a pull, or start over."
  expect why_not(game, Cell(3, 0))
    == "The engine is at the edge of the map, with nowhere to lay track."
}

test "open ground is a dead end if no rails that are left would join" {
  var game = game_on(fork.replace("o . . .", "┘ . . ."))
  expect report_of(edit game, Cell(0, 0))
    == "The train ran 2 tiles. No track can be laid from here. Undo a pull, or start over."
  expect why_not(game, Cell(3, 0))
    == "Those rails wouldn't join. The next tile needs a rail on its south side."
}

test "each kind of rail is named by the sides that it joins" {
  for rails in Rails.all.filter(rails => rails != :crossing) {
    expect name_of(:track(rails)).ends_with(" from {rails.sides[0].name} to {rails.sides[1].name}")
  }
}

test "after the win, the station is empty and nothing more can be pulled" {
  var game = game_on(fork)
  expect report_of(edit game, Cell(3, 0)) == "Everyone is aboard!"
  expect describe(game.railway, Cell(1, 2))
    == "row 2, column 3: Alder station, north to south, empty, engine facing north"
  expect describe(game.railway, Cell(2, 2)) == "row 3, column 3: curve from north to west, coach"
  expect why_not(game, Cell(0, 0)) == "Everyone is aboard already."
}
