fn rounded(point: Point) -> (F64, F64) { (point.x.round(), point.y.round()) }

const bend = Car { cell: Cell(1, 2), entry: :west, exit: :north }

test "a curve runs from edge to edge, around the corner between them" {
  expect rounded(point_on(bend, 0.0)) == (200.0, 150.0)
  expect rounded(point_on(bend, 0.5)) == (235.0, 135.0)
  expect rounded(point_on(bend, 1.0)) == (250.0, 100.0)
}

test "a coach follows its engine round a bend" {
  line = [Car { cell: Cell(1, 1), entry: :west, exit: :east }, bend]
  [engine, coach] = poses(line, distance_to(line), 2) else panic("there are two cars")
  expect engine.degrees.round() == -45.0
  expect rounded(coach.at) == (159.0, 150.0) and coach.degrees == 0.0
}

test "a car on a straight faces the way that it's going" {
  (exit, degrees) = each((Side.east, 0.0), (:south, 90.0), (:west, 180.0), (:north, -90.0))
  line = [Car { cell: Cell(1, 1), entry: exit.opposite(), exit }]
  expect poses(line, distance_to(line), 1).map(pose => pose.degrees.round()) == [degrees]
}
