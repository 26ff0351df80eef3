import ./atlas
import ./grid { all_cells }
import ./helpers/plain_railway
import ./sketch { Siding }

// The train is in the third row, with its engine in the second column, and faces east.
fn laid_out(text: Str) -> Railway {
  sketch.read(text, Siding { tail: Cell(2, 0), entry: :west }) else panic("a bad sketch")
}

fn cells_of(cars: [Car]) -> List<(Int, Int)> {
  cars.map(car => (Int(car.cell.row), Int(car.cell.column)))
}

const junction = """
  < . ─ . B . . .
  > . . o . │ ┘ .
  < ─ ─ T A = │ ┐
  > . . ~ . . . .
  < ┐ ┘ . . . . .
  > . . . . │ . .
  """

test "the train runs on through a station and a bridge, and stops where the rails don't join" {
  var railway = laid_out(junction)
  move = railway.pull(Cell(0, 1))
  expect cells_of(move.route) == [(2, 2), (2, 3), (2, 4)]
  expect cells_of(railway.train) == [(2, 3), (2, 4)]
  expect railway.waiting == [Station.bramble]
  expect railway.land.at(Cell(0, 2)).terrain.is_station(:bramble)
  expect railway.land.at(Cell(0, 6)).terrain == :ground(:wood)
}

test "rails that are in the way are dug up like any other ground" {
  var railway = laid_out(junction)
  _ = railway.pull(Cell(0, 1))
  _ = railway.pull(Cell(4, 0))
  expect railway.land.at(Cell(4, 6)).terrain == :track(:upright)
  expect railway.engine() == Car { cell: Cell(2, 5), entry: :west, exit: :south }
}

test "only loose track that joins can be pulled, and not from the train's row" {
  railway = laid_out(junction)
  expect railway.refusal(Cell(0, 0)) == Refusal.not_track
  expect railway.refusal(Cell(0, 3)) == Refusal.not_track
  expect railway.refusal(Cell(2, 4)) == Refusal.not_track
  expect railway.refusal(Cell(2, 6)) == Refusal.row_held
  expect railway.refusal(Cell(2, 0)) == Refusal.row_held
  expect railway.refusal(Cell(1, 4)) == Refusal.does_not_join
  expect railway.refusal(Cell(1, 5)) is none
}

test "water ahead can't be built on, but can be slid away by a pull from its own row" {
  var railway = laid_out(junction)
  _ = railway.pull(Cell(4, 1))
  expect railway.refusal(Cell(5, 4)) == Refusal.blocked(:lake)
  _ = railway.pull(Cell(1, 4))
  expect railway.engine().cell == Cell(1, 2)
  expect railway.land.at(Cell(1, 3)).terrain == :lake
}

test "a coach holds its row after the engine has left it" {
  var railway = laid_out(junction)
  _ = railway.pull(Cell(4, 1))
  _ = railway.pull(Cell(1, 4))
  expect railway.refusal(Cell(2, 6)) == Refusal.row_held
}

test "a station can't be slid under the new track" {
  var railway = laid_out(junction)
  _ = railway.pull(Cell(4, 1))
  _ = railway.pull(Cell(1, 4))
  expect railway.land.displaced(Cell(0, 1), Cell(0, 2)).terrain.is_station(:bramble)
  expect railway.refusal(Cell(0, 1)) == Refusal.blocked(:station(:bramble, is_upright: false))
}

test "the train stops at the last station, though the rails go on" {
  var railway = laid_out(junction.replace("B", "."))
  _ = railway.pull(Cell(0, 1))
  expect railway.engine().cell == Cell(2, 3)
  expect railway.is_complete() and railway.refusal(Cell(4, 0)) == Refusal.journey_over
}

test "a train that faces the edge can't go on" {
  var railway = laid_out(junction.replace("= │ ┐", "= ─ ─"))
  _ = railway.pull(Cell(0, 1))
  expect railway.refusal(Cell(4, 0)) == Refusal.edge_ahead
}

test "on a closed loop, the train stops after one lap" {
  ring = """
    < . . . A . . .
    > . . . . . . .
    < ┌ ┐ . . . . .
    > │ │ . . . . .
    < └ . . . . . .
    > . . . ┘ . . .
    """
  siding = Siding { tail: Cell(2, 0), entry: :south, cars: 3 }
  var railway = sketch.read(ring, siding) else panic("a bad sketch")
  move = railway.pull(Cell(5, 3))
  expect cells_of(move.route) == [(4, 1), (4, 0), (3, 0), (2, 0), (2, 1), (3, 1)]
}

test "a sketch is refused if it has a strange mark, or its train is off the rails" {
  siding = Siding { tail: Cell(2, 0), entry: :west }
  expect sketch.read(junction.replace("T", "?"), siding) is none
  expect sketch.read(junction, Siding { ..siding, cars: 3 }) is none
  expect sketch.read(junction, Siding { ..siding, entry: :north }) is none
}

test "the rules agree with a plain version, whatever is pulled" (map: u8, choices: List<u8>) {
  var railway = atlas.chapters[Int(map) % atlas.chapters.size].puzzle().start
  var plain = plain_railway.from(railway)
  for choice in choices {
    open = all_cells.filter(cell => railway.refusal(cell) is none)
    expect open == all_cells.filter(cell => plain.after(cell.row, cell.column) is not none)
    if open.is_empty() { return }
    gap = open[Int(choice) % open.size]
    _ = railway.pull(gap)
    plain = plain.after(gap.row, gap.column) else panic("it was allowed just now")
    expect plain == plain_railway.from(railway)
  }
}
