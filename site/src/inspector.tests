import ./design { alder, cell, copy_of_map, drawn_on, little_map, straight, with_train }
import ./grid { all_cells }
import ./plain_railway
import ./sketch
import ./surveyor

fn par_of(design: Design) -> Int { inspect(design).par() }

fn is_won_by(design: Design, pulls: Str) -> Bool {
  journey = sketch.read_cells(pulls) else panic("those aren't squares")
  plain_railway.from(inspect(design).start).is_won_by(journey)
}

// The first draft, with rows 1, 2, 4 and 5 full of crossings, and Alder on that square.
pub fn crowded_map(station: Str) -> Design {
  var design = drawn_on(Design.first(), station, alder)
  for square in all_cells.filter(square => square.row is 0 | 1 | 3 | 4) {
    design.put(square, :track(:crossing))
  }

  design
}

test "the little map passes once it has its station and both straights" {
  expect inspect(Design.first()) fails Flaw.no_station
  with_alder = drawn_on(Design.first(), "e3", alder)
  expect inspect(with_alder) fails Flaw.no_way
  expect inspect(drawn_on(with_alder, "c1", straight)) fails Flaw.no_way
  expect par_of(little_map()) == 2 and is_won_by(little_map(), "c1 e5")
}

test "the train must stand on loose track that joins" {
  design = each(
    drawn_on(little_map(), "b3", :lake),
    drawn_on(little_map(), "a3", :station(:bramble, is_upright: false)),
    drawn_on(little_map(), "a3", :bridge),
    drawn_on(little_map(), "a3", :track(:upright)),
    with_train(little_map(), "b3", :north, 1),
    with_train(little_map(), "b3", :east, 2),
    with_train(little_map(), "a3", :east, 1),
  )
  expect inspect(design) fails Flaw.off_the_track
}

test "the engine must start where its rails end" {
  longer = drawn_on(little_map(), "c3", straight)
  expect inspect(longer) fails Flaw.rails_go_on
  expect inspect(drawn_on(little_map(), "c3", alder)) fails Flaw.rails_go_on
  expect par_of(with_train(longer, "c3", :east, 2)) == 1

  // Rails that don't join the engine's are only something to dig up.
  expect par_of(drawn_on(little_map(), "c3", :track(:upright))) == 2
}

test "an engine that faces the edge of the map has no way to win" {
  expect inspect(with_train(little_map(), "a3", :west, 1)) fails Flaw.no_way
}

test "the first flaw that applies is given" {
  expect inspect(drawn_on(Design.first(), "b3", :lake)) fails Flaw.no_station
  derailed = drawn_on(drawn_on(little_map(), "c3", straight), "a3", :lake)
  expect inspect(derailed) fails Flaw.off_the_track
}

test "copies of the twelve, and of an uncharted map, pass with the pars that they had" {
  set_time_limit(120s)
  for index, par in [2, 3, 3, 5, 4, 5, 5, 6, 6, 7, 8, 8] {
    expect par_of(copy_of_map(index + 1)) == par
  }

  expect par_of(Design.copy_of(surveyor.survey(1).start, "")) == 6
}

test "a change to a copy changes its par, up to eight pulls" {
  var turned = copy_of_map(3)
  turned.turn(5)
  expect par_of(turned) == 5 and is_won_by(turned, "e3 g1 e2 c4 a4")
  longest = drawn_on(copy_of_map(12), "g1", :ground(:meadow))
  expect par_of(longest) == 8 and is_won_by(longest, "d4 a1 d4 a2 d5 g5 g6 d3")
  expect inspect(drawn_on(copy_of_map(12), "d4", :ground(:meadow))) fails Flaw.no_way
}

test "the search gives up on a map that's full of crossings" {
  set_time_limit(120s)
  expect inspect(crowded_map("a6")) fails Flaw.too_many_ways
}
