import ./atlas

test "Undo goes back through more than a thousand Start overs" {
  puzzle = atlas.chapters[11].puzzle()
  var timeline = Timeline(puzzle)
  for round in 0..1001 {
    for gap in puzzle.journey[..1 + round % 3] { _ = timeline.pull(gap) }
    timeline.start_over()
  }

  for round in reverse 0..1001 {
    for count in reverse 0..=1 + round % 3 {
      timeline.undo()
      expect timeline.game.journey == puzzle.journey[..count]
    }
  }

  expect not timeline.can_undo()
}
