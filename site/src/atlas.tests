import ./helpers/plain_railway
import ./helpers/samples { known_pars }
import ./solver

test "each recorded journey wins by the plain rules too" {
  for chapter in chapters {
    puzzle = chapter.puzzle()
    expect plain_railway.from(puzzle.start).is_won_by(puzzle.journey)
  }
}

test "no journey is shorter than the recorded one" {
  set_time_limit(120s)
  for chapter in chapters {
    puzzle = chapter.puzzle()
    expect solver.shortest_journey(puzzle.start, puzzle.par() - 1) is none
  }
}

test "the pars are those that a separate program found when the maps were designed" {
  expect chapters.map(chapter => chapter.puzzle().par()) == known_pars
}

test "each train begins at the end of its rails" {
  for chapter in chapters {
    start = chapter.puzzle().start
    expect start.engine().next(start.land) is none
  }
}
