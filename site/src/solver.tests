import ./helpers/samples { halt }
import ./puzzle { Puzzle }

test "the solver finds the shortest journey, if it's allowed enough pulls" {
  journey = shortest_journey(halt(), 5) else panic("there's a journey")
  expect journey.size == 3 and Puzzle.of(halt(), journey) is not none
  expect shortest_journey(halt(), 2) is none
}

test "a search gives up just when its next pull would take it over its steps" {
  // Four straights and a curve can be laid first, and each takes the train one tile on.
  expect search(halt(), 1, 55) is none
  expect search(halt(), 1, 54) fails TooManyWays {}
}

test "a search with a limit either gives up, or answers as one without does" (most_steps: u16) {
  journey = search(halt(), 5, Int(most_steps)) catch _ {
    expect most_steps < 2000
    return
  }

  expect journey == shortest_journey(halt(), 5)
}
