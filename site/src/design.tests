import ./atlas
import ./helpers/samples { cell, copy_of_map, drawn_on, little_map, with_train }
import ./sketch
import ./surveyor

fn squares_of(design: Design) -> Text {
  design.train().map(car => sketch.name_of(car.cell)).join(" ")
}

test "the first draft is all meadow, apart from the track under its train" {
  expect sketch.draw(Design.first().land()) == """
    < . . . . . . .
    < . . . . . . .
    < ─ ─ . . . . .
    < . . . . . . .
    < . . . . . . .
    < . . . . . . .
    """
  expect squares_of(Design.first()) == "a3 b3" and Design.first().train()[1].exit == :east
}

test "a station that's put down again moves, whichever way it runs, and leaves meadow" {
  moved = Terrain.station(:alder, is_upright: each(false, true))
  design = drawn_on(drawn_on(little_map(), "g6", :station(:bramble, false)), "d3", moved)
  expect design.at(cell("d3")) == moved and design.at(cell("e3")) == :ground(:meadow)
  expect design.at(cell("g6")).is_station(:bramble)
}

test "the coaches follow the rails round a curve, go straight without any, and stay on the map" {
  bend = drawn_on(Design.first(), "c3", :track(:south_west))
  expect squares_of(with_train(bend, "c3", :south, 2)) == "a3 b3 c3"
  expect squares_of(with_train(bend, "c4", :south, 2)) == "b3 c3 c4"
  expect squares_of(with_train(bend, "f2", :north, 2)) == "f4 f3 f2"
  expect squares_of(with_train(bend, "b3", :east, 2)) == "a3 b3"
  expect squares_of(with_train(bend, "a3", :east, 1)) == "a3"
}

test "a copy of a map has its very tiles, arrows and train, and room for its name" {
  for index, chapter in atlas.chapters {
    start = chapter.puzzle().start
    expect copy_of_map(index + 1).land() == start.land
    expect copy_of_map(index + 1).train() == start.train
  }

  // These are all the names that an uncharted map can have.
  for seed in 0..280 { expect Name.of(surveyor.name_for(seed)) is not none }
}

test "a blank name is My map, and any other is kept just as it was typed" {
  (typed, name) = each(("", "My map"), (" \u{a0} ", "My map"), (" a  b ", " a  b "))
  var design = Design.first()
  design.name = typed
  expect design.named().name == name
}
