import codec
import sha256
import ./helpers/plain_railway
import ./outing { Seed }
import ./sketch

test "each seed gives a map with a par of five or six, and no shorter journey" {
  set_time_limit(120s)
  for seed in 1..=25 {
    puzzle = survey(seed)
    expect 5 <= puzzle.par() <= 6 and 2 <= puzzle.start.waiting.size <= 3
    expect solver.shortest_journey(puzzle.start, puzzle.par() - 1) is none
  }
}

test "a seed gives the same map each time, and another seed a different one" {
  expect survey(7) == survey(7) and survey(7) != survey(8)
}

test "neighboring seeds have different names" {
  expect Set.of(List.filled_by(280, seed => name_for(seed))).size == 280
}

// All that a friend has to find the same: the name, the tiles, the train and the par.
fn chart(seed: Seed) -> Text {
  puzzle = survey(seed)
  train = puzzle.start.train.map(car => "{sketch.name_of(car.cell)} {car.exit.name}").join(", ")
  "{name_for(seed)}, par {puzzle.par()}\n{sketch.draw(puzzle.start.land)}\ntrain: {train}"
}

// Addresses with these seeds may have been sent already. If this test or the next one fails, undo
// the change, or give the new maps a new kind of address. Don't copy in the new answers.
test "the first and the last seed give the maps that they always have" {
  expect chart(1) == """
    Otterford Downs, par 6
    < T T T ~ T . └
    > ┌ ┐ T = w w T
    < T w . ~ . ─ ─
    > T │ . ~ . . d
    > ┌ w . ~ ┘ ┘ T
    > ┘ ┘ w ~ └ C .
    train: g3 west, f3 west
    """
  expect chart(99_999) == """
    Larkbury Junction, par 5
    < └ T ┐ a ┐ ─ ─
    > . T T b ─ . ┌
    < . w . w ┌ . ┌
    > . T . └ w o o
    < T s o T ┘ o .
    < T s o o └ w T
    train: g1 west, f1 west
    """
}

test "sixty more seeds give the maps that they always have" {
  set_time_limit(120s)
  charts = List.filled_by(60, step => chart(2 + step * 1667))
  expect codec.hex(sha256.sha256(charts.join("\n")))
    == "18a7eae877c7fb741747b0720f45e1a495fedbab502456978b29e1beab0b3fda"
}

test "any seed's journey wins by the plain rules too" (seed: Seed) {
  set_time_limit(120s)
  puzzle = survey(seed)
  expect plain_railway.from(puzzle.start).is_won_by(puzzle.journey)
  expect puzzle.start.engine().next(puzzle.start.land) is none
}

// The page follows a tile by its id, and no claim says that two can't share one.
test "each tile of an uncharted map has an id of its own" {
  expect Set.of(survey(each(1..=5)).start.land.tiles.map(tile => tile.id)).size == 42
}
