import random { Rng }
import ./design { Stand }
import ./grid { Side, all_cells }
import ./helpers/plain_railway { Plain }
import ./helpers/samples {
  alder, copy_of_map, crowded_map, drawn_on, known_pars, little_map, straight, with_train,
}
import ./sketch
import ./surveyor
import ./tile { Rails, all_terrains }

fn par_of(design: Design) -> Int { inspect(design).par() }

fn is_won_by(design: Design, pulls: Str) -> Bool {
  journey = sketch.read_cells(pulls) else panic("those aren't squares")
  plain_railway.from(inspect(design).start).is_won_by(journey)
}

test "the little map passes once it has its station and both straights" {
  expect inspect(Design.first()) fails Flaw.no_station
  with_alder = drawn_on(Design.first(), "e3", alder)
  expect inspect(with_alder) fails Flaw.no_way
  expect inspect(drawn_on(with_alder, "c1", straight)) fails Flaw.no_way
  expect par_of(little_map()) == 2 and is_won_by(little_map(), "c1 e5")
}

test "the train must stand on loose track that joins" {
  design = each(
    drawn_on(little_map(), "b3", :lake),
    drawn_on(little_map(), "a3", :station(:bramble, is_upright: false)),
    drawn_on(little_map(), "a3", :bridge),
    drawn_on(little_map(), "a3", :track(:upright)),
    with_train(little_map(), "b3", :north, 1),
    with_train(little_map(), "b3", :east, 2),
    with_train(little_map(), "a3", :east, 1),
  )
  expect inspect(design) fails Flaw.off_the_track
}

test "the engine must start where its rails end" {
  longer = drawn_on(little_map(), "c3", straight)
  expect inspect(longer) fails Flaw.rails_go_on
  expect inspect(drawn_on(little_map(), "c3", alder)) fails Flaw.rails_go_on
  expect par_of(with_train(longer, "c3", :east, 2)) == 1

  // Rails that don't join the engine's are only something to dig up.
  expect par_of(drawn_on(little_map(), "c3", :track(:upright))) == 2
}

test "an engine that faces the edge of the map has no way to win" {
  expect inspect(with_train(little_map(), "a3", :west, 1)) fails Flaw.no_way
}

test "the first flaw that applies is given" {
  expect inspect(drawn_on(Design.first(), "b3", :lake)) fails Flaw.no_station
  derailed = drawn_on(drawn_on(little_map(), "c3", straight), "a3", :lake)
  expect inspect(derailed) fails Flaw.off_the_track
}

test "copies of the twelve, and of an uncharted map, pass with the pars that they had" {
  set_time_limit(120s)
  for index, par in known_pars { expect par_of(copy_of_map(index + 1)) == par }

  expect par_of(Design.copy_of(surveyor.survey(1).start, "")) == 6
}

test "a change to a copy changes its par, up to eight pulls" {
  var turned = copy_of_map(3)
  turned.turn(5)
  expect par_of(turned) == 5 and is_won_by(turned, "e3 g1 e2 c4 a4")
  longest = drawn_on(copy_of_map(12), "g1", :ground(:meadow))
  expect par_of(longest) == 8 and is_won_by(longest, "d4 a1 d4 a2 d5 g5 g6 d3")
  expect inspect(drawn_on(copy_of_map(12), "d4", :ground(:meadow))) fails Flaw.no_way
}

test "the search gives up on a map that's full of crossings" {
  set_time_limit(120s)
  expect inspect(crowded_map("a6")) fails Flaw.too_many_ways
}

// Unlike those of the twelve, its train may start anywhere, and on curves and crossings.
fn any_design(edit rng: Rng) -> Design {
  var design = Design.first()
  for square in rng.sample(all_cells, 12) {
    design.put(square, all_terrains[rng.below(if rng.chance(0.7) { 8 } else { 22 })])
  }

  for row in 0..6 {
    if rng.chance(0.5) { design.turn(row) }
  }

  design.put(all_cells[rng.below(42)], :station(:alder, is_upright: rng.chance(0.5)))
  design.stand = Stand {
    cell: all_cells[rng.below(42)],
    facing: Side.all[rng.below(4)],
    coaches: 1 + rng.below(2),
  }

  for index in 0..=design.stand.coaches {
    car = design.train().reversed().get(index) else break
    fitting = Rails.all.filter(rails => rails.sides.has(car.exit))
    design.put(car.cell, :track(fitting[rng.below(fitting.size)]))
  }

  design
}

fn can_win(plain: Plain, pulls: Int) -> Bool {
  if plain.waiting.is_empty() { return true }
  pulls > 0
    and all_cells.any(
      gap => plain.after(gap.row, gap.column) is some(next) and can_win(next, pulls - 1)
    )
}

test "the plain rules agree with the par of a design, or that it can't be won" {
  set_time_limit(120s)
  var rng = random.new(1), passed = 0, hopeless = 0
  for _ in 0..300 {
    design = any_design(edit rng)
    plain = plain_railway.from(start_of(design) else continue)
    puzzle = inspect(design) catch flaw {
      if flaw == :no_way {
        expect not can_win(plain, 8)
        hopeless += 1
      }

      continue
    }

    expect plain.is_won_by(puzzle.journey) and not can_win(plain, puzzle.par() - 1)
    expect Design.copy_of(puzzle.start, design.name) == design
    passed += 1
  }

  expect passed >= 20 and hopeless >= 20
}
