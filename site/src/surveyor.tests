test "each seed gives a map with a par of five or six, and no shorter journey" {
  set_time_limit(120s)
  for seed in 1..=25 {
    puzzle = survey(seed)
    expect 5 <= puzzle.par() <= 6 and 2 <= puzzle.start.waiting.size <= 3
    expect solver.shortest_journey(puzzle.start, puzzle.par() - 1) is none
  }
}

test "a seed gives the same map each time, and another seed a different one" {
  expect survey(7) == survey(7) and survey(7) != survey(8)
}

test "neighboring seeds have different names" {
  expect Set.of(List.filled_by(280, seed => name_for(seed))).size == 280
}
