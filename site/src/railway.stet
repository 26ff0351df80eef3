// A train in its landscape, and the move that takes it on.
import ./grid { Cell, Row, cell_count }
import ./landscape { Landscape }
import ./tile { Station, Terrain }
import ./train { Car, is_unbroken }

// Why a tile can't be pulled.
pub type Refusal =
  | journey_over
  | not_track
  | row_held
  | edge_ahead
  | does_not_join
  | blocked(Terrain)

// The route has the engine as it was on each tile that it ran, and begins on the one that was laid.
pub data Move { gap: Cell, site: Cell, route: List<Car> }

// The train is listed from its last coach to its engine. With three cars at most, it's too short to
// run into itself.
pub type Railway {
  pub readonly land: Landscape,
  pub readonly train: List<Car>,
  pub readonly waiting: List<Station>,
}
  claim 2 <= @train.size <= 3
  claim is_unbroken(@train, @land)
  // Nobody is left waiting at a station that isn't on the map.
  claim every station in @waiting {
    any tile in @land.tiles { tile.terrain.is_station(station) }
  }
  // Passengers are known by their station, so calling at one platform mustn't empty another.
  claim every station: Station { platform_count(@land, station) <= 1 }

spec fn platform_count(land: Landscape, station: Station) -> Int {
  land.tiles.count(tile => tile.terrain is :station(found, _) and found == station)
}

// Someone is waiting at every station. Returns none unless the train is on rails that join, and
// no station is on the map twice.
pub fn Railway.of(take land: Landscape, take train: List<Car>) -> Railway? {
  claim (result is not none)
    == (2 <= train.size <= 3
      and is_unbroken(train, land)
      and every station: Station { platform_count(land, station) <= 1 })
  claim if result is some(railway) { railway.land == land and railway.train == train }
  claim if result is some(railway) {
    every tile in railway.land.tiles {
      if tile.terrain is :station(station, _) { railway.waiting.has(station) }
    }
  }

  if not (2 <= train.size <= 3 and is_unbroken(train, land)) { return none }
  for station in Station.all {
    if land.tiles.count(tile => tile.terrain.is_station(station)) > 1 { return none }
  }

  waiting = Station.all.filter(station => land.tiles.any(tile => tile.terrain.is_station(station)))
  Railway { land, train, waiting }
}

pub fn Railway.engine(self) -> Car { @train[@train.size - 1] }

// The cell before the engine, or none if it faces the edge of the map.
pub fn Railway.site(self) -> Cell? { @engine().cell.beside(@engine().exit) }

pub fn Railway.holds(self, row: Row) -> Bool { @train.any(car => car.cell.row == row) }

pub fn Railway.is_complete(self) -> Bool { @waiting.is_empty() }

// Returns none if the tile can be pulled.
pub fn Railway.refusal(self, gap: Cell) -> Refusal? {
  // A pull is allowed just when it's fair, so a player is never refused for any other reason.
  spec engine = @train[@train.size - 1]
  claim (result is none)
    == (@waiting.size > 0
      and (every car in @train { car.cell.row != gap.row })
      and @land.at(gap).terrain is :track(rails)
      and rails.sides.has(engine.exit.opposite())
      and engine.cell.beside(engine.exit) is some(site)
      and @land.in_the_way(gap, site).terrain is :ground(_) | :track(_))

  if @is_complete() { return :journey_over }
  :track(rails) = @land.at(gap).terrain else return :not_track
  if @holds(gap.row) { return :row_held }
  site = @site() else return :edge_ahead
  displaced = @land.displaced(gap, site).terrain
  if not displaced.can_be_dug() { return :blocked(displaced) }
  if rails.exit(@engine().exit.opposite()) is none { return :does_not_join }
  none
}

// Lays the tile at `gap` before the engine, and runs the train as far as it can go.
pub fn Railway.pull(edit self, gap: Cell) -> Move {
  claim terminates
  claim never panics
  claim fails == (old @refusal(gap) is not none)
  claim if fails { identical(self, old self) }

  // The map always holds exactly the same tiles.
  claim is_permutation(@land.tiles, old @land.tiles)

  // Each row keeps its direction.
  claim @land.drifts == old @land.drifts

  // The pulled row slides shut, and the displaced ground fills its far end. Every other row stays
  // still. The one exception to both is the cell where the new rails are laid.
  claim if succeeds {
    slid = old @land.slid_shut(gap, @land.in_the_way(gap, result.site))
    every cell: Cell {
      row = if cell.row == gap.row { slid } else { old @land.row(cell.row) }
      cell == result.site or @land.at(cell) == row[cell.column]
    }
  }

  // A row with any part of the train on it doesn't slide. At most, it gets the new rails.
  claim every car in old @train {
    every cell: Cell {
      if cell.row == car.cell.row and old @site() != cell { @land.at(cell) == old @land.at(cell) }
    }
  }

  // Only loose track is pulled, never from the train's rows, and it's laid before the engine.
  claim if succeeds {
    old @land.at(gap).terrain is :track(_)
      and (every car in old @train { car.cell.row != gap.row })
      and result.gap == gap
      and old @site() == result.site
      and @land.at(result.site) == old @land.at(gap)
  }

  // Water, bridges and stations are never dug up, so none of them fills the far end.
  claim if succeeds {
    @land.at(@land.far_end(gap.row)).terrain is :ground(_) | :track(_)
  }

  // Nothing is ever changed under the train.
  claim every car in old @train { @land.at(car.cell) == old @land.at(car.cell) }

  // The train goes forward from where it stood, along rails that join.
  claim if succeeds {
    result.route.size > 0
      and old @engine().leads_to(result.route[0])
      and is_unbroken(result.route, @land)
      and @train == (old @train + result.route)[result.route.size..]
  }

  // Passengers board just where the engine comes to their station.
  claim if succeeds {
    every station: Station {
      @waiting.has(station)
        == (old @waiting.has(station) and not calls_at(result.route, station, @land))
    }
  }

  // The train runs on until the rails end, everyone is aboard, or it has made a lap.
  claim if succeeds {
    ahead = @engine().next(@land)
    ahead is none or @waiting.is_empty() or ahead == result.route[0]
  }

  // It stops no later than that: it never passes the last station, nor begins a second lap.
  claim if succeeds {
    every at in 1..result.route.size {
      result.route[at] != result.route[0]
        and any station in old @waiting { not calls_at(result.route[..at], station, @land) }
    }
  }

  if @refusal(gap) is some(refusal) { fail refusal }
  site = @site() else panic("a train at the edge is refused")
  @land.borrow(gap, site)
  route = route_from(@engine(), @land, @waiting)
  @train = (@train + route)[route.size..]
  @waiting.retain(station => not calls_at(route, station, @land))
  Move { gap, site, route }
}

// What `pull` would leave and return, or none if it would refuse. A claim can't call `pull`, which
// edits, so this is how other modules say that they follow it.
pub fn Railway.after(self, gap: Cell) -> (Railway, Move)? {
  var railway = copy self
  move = railway.pull(gap) catch _ { return none }
  (railway, move)
}

pub fn calls_at(route: [Car], station: Station, land: Landscape) -> Bool {
  claim result == any car in route {
    land.at(car.cell).terrain is :station(found, _) and found == station
  }

  route.any(car => land.at(car.cell).terrain.is_station(station))
}

// The train runs until the rails end or everyone is aboard. On a closed loop, it stops after a lap.
fn route_from(engine: Car, land: Landscape, waiting: [Station]) -> List<Car> {
  claim terminates
  claim is_unbroken(result, land)
  claim result.first() == engine.next(land)
  claim if result.last() is some(last) {
    last.next(land) is none
      or last.next(land) == result[0]
      or every station in waiting { calls_at(result, station, land) }
  }

  claim every at in 1..result.size {
    result[at] != result[0] and any station in waiting { not calls_at(result[..at], station, land) }
  }

  var route = List<Car>(), front = engine
  loop {
    invariant is_unbroken(route, land) and front == (route.last() else engine)
    invariant route.is_empty() or route.first() == engine.next(land)

    // The route never comes into a cell by the same side twice, which limits its length.
    invariant route.all_distinct(way_in) and route.size <= ways_in
    decreases ways_in - route.size

    next = front.next(land) else break
    if route.first() == next { break }
    proof comes_back_only_to_its_start(route, next, land)
    route.push(next)
    proof pigeonhole_in_range(route, way_in, 0, ways_in)
    front = next
    if waiting.all(station => calls_at(route, station, land)) { break }
  }

  route
}

// Each side of each cell has a number.
const ways_in = 4 * cell_count

spec fn way_in(car: Car) -> Int { 4 * car.cell.index() + Int(car.entry) }

// Rails never merge, so the first step that a route could repeat is the one that it began with.
proof fn comes_back_only_to_its_start(route: [Car], next: Car, land: Landscape) {
  require is_unbroken(route, land) and route.all_distinct(way_in)
  require next.is_on_rails(land) and route.first() != next
  require if route.last() is some(last) { last.leads_to(next) }
  claim every car in route { way_in(car) != way_in(next) }
}
