// The rules once more, written as someone would play them on a table. It shares no logic with
// railway.stet, so that the two can be compared.
import ../grid { Cell, Side }
import ../railway { Railway }
import ../tile { Station, Terrain, Tile }

pub data Plain {
  rows: List<List<Tile>>,
  goes_west: List<Bool>,
  cars: List<(Int, Int)>,
  heading: Side,
  waiting: List<Station>,
}

pub fn from(railway: Railway) -> Plain {
  Plain {
    rows: List.filled_by(6, row => railway.land.tiles[row * 7..row * 7 + 7].map(tile => tile)),
    goes_west: railway.land.drifts.map(drift => drift == :west),
    cars: railway.train.map(car => (Int(car.cell.row), Int(car.cell.column))),
    heading: railway.engine().exit,
    waiting: railway.waiting,
  }
}

// Returns none if the pull isn't allowed.
pub fn Plain.after(self, row: Int, column: Int) -> Plain? {
  if @waiting.is_empty() or @cars.any(car => car.0 == row) { return none }
  if @rows[row][column].terrain is not :track(_) { return none }
  (site_row, site_column) = try @ahead()
  var next = copy self
  pulled = next.rows[row].remove(column)
  far_end = if @goes_west[row] { 6 } else { 0 }
  next.rows[row].insert(far_end, pulled)
  displaced = copy next.rows[site_row][site_column]
  if displaced.terrain is :lake | :river | :bridge | :station(_, _) { return none }
  next.rows[row][far_end] = displaced
  next.rows[site_row][site_column] = pulled
  if not next.step() { return none }
  while not next.waiting.is_empty() {
    is_lap_done = next.ahead() == (site_row, site_column) and next.heading == @heading
    if is_lap_done or not next.step() { break }
  }

  next
}

pub fn Plain.is_won_by(self, journey: [Cell]) -> Bool {
  var plain = copy self
  for gap in journey { plain = plain.after(gap.row, gap.column) else return false }
  plain.waiting.is_empty()
}

pub fn Plain.ahead(self) -> (Int, Int)? {
  (row, column) = @cars[@cars.size - 1]
  next = match @heading {
    :north => (row - 1, column)
    :south => (row + 1, column)
    :west => (row, column - 1)
    :east => (row, column + 1)
  }

  if 0 <= next.0 < 6 and 0 <= next.1 < 7 { next } else { none }
}

fn Plain.step(edit self) -> Bool {
  (row, column) = @ahead() else return false
  terrain = copy @rows[row][column].terrain
  sides = sides_of(terrain)
  behind = Side.all[(Int(@heading) + 2) % 4]
  if not sides.has(behind) { return false }
  if sides.size == 2 {
    @heading = if sides[0] == behind { sides[1] } else { sides[0] }
  }

  @cars = @cars[1..] + [(row, column)]
  if terrain is :station(station, _) { @waiting.retain(other => other != station) }
  true
}

fn sides_of(terrain: Terrain) -> List<Side> {
  match terrain {
    :track(rails) => rails.sides
    :station(_, true) => [:north, :south]
    :station(_, false) | :bridge => [:west, :east]
    else => []
  }
}
