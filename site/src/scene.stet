// Where each thing is drawn. A tile is 100 units wide, and the map's top left corner is at 0, 0.
import math { pi }
import ./design { Design }
import ./grid { Cell, Side, all_cells }
import ./railway { Railway }
import ./tile { Station, Tile }
import ./train { Car }

pub const tile_size = 100.0

// The distance between the middles of two cars. It leaves each car over its own tile.
const car_spacing = 80.0

// A car points from its back wheels to its front ones, which are this far from its middle.
const wheel_offset = 20.0

pub data Point { x: F64, y: F64 }

pub fn Point.toward(self, other: Point, share: F64) -> Point {
  Point { x: @x + (other.x - @x) * share, y: @y + (other.y - @y) * share }
}

// `lift` is 0 for a tile on the ground, and 1 for one that's held high.
pub data Piece { tile: Tile, at: Point, lift: F64 = 0.0 }

// The angle is clockwise from east.
pub data Pose { at: Point, degrees: F64 }

// Pieces are listed in the order that they're painted, and cars from the engine back.
pub data Scene {
  pieces: List<Piece>,
  cars: List<Pose>,
  waiting: List<Station>,
  held_rows: List<Int>,
}

// The map's stations, whether or not the train has called at them.
pub fn Scene.stations(self) -> List<Station> {
  Station.all.filter(station => @pieces.any(piece => piece.tile.terrain.is_station(station)))
}

// The station that each passenger on the train came from.
pub fn Scene.aboard(self) -> List<Station> {
  served = @stations().filter(station => not @waiting.has(station))
  served.flat_map(station => List.filled(station.passengers, station))
}

pub fn at_rest(railway: Railway) -> Scene {
  pieces = all_cells.map(cell => Piece { tile: railway.land.at(cell), at: middle_of(cell) })
  Scene {
    pieces: pieces.sorted_by(piece => piece.tile.id),
    cars: poses(railway.train, distance_to(railway.train), railway.train.size),
    waiting: railway.waiting,
    held_rows: held_rows(railway),
  }
}

// Nothing slides in the workshop, so no row is shown as held.
pub fn on_the_bench(design: Design) -> Scene {
  (land, train) = (design.land(), design.train())
  Scene {
    pieces: all_cells.map(cell => Piece { tile: land.at(cell), at: middle_of(cell) }),
    cars: poses(train, distance_to(train), train.size),
    waiting: Station.all,
    held_rows: [],
  }
}

pub fn held_rows(railway: Railway) -> List<Int> { railway.train.map(car => Int(car.cell.row)) }

pub fn middle_of(cell: Cell) -> Point {
  Point { x: (F64(cell.column) + 0.5) * tile_size, y: (F64(cell.row) + 0.5) * tile_size }
}

// How far it is along a line of rails, from its beginning to the middle of its last tile.
pub fn distance_to(line: [Car]) -> F64 {
  line.sum(length_of) - length_of(line[line.size - 1]) / 2.0
}

// The cars of a train whose engine is `distance` along the line.
pub fn poses(line: [Car], distance: F64, cars: Size) -> List<Pose> {
  List.filled_by(cars, index => pose_at(line, distance - F64(index) * car_spacing))
}

fn pose_at(line: [Car], distance: F64) -> Pose {
  back = point_at(line, distance - wheel_offset)
  front = point_at(line, distance + wheel_offset)
  degrees = (front.y - back.y).atan2(front.x - back.x) * 180.0 / pi
  Pose { at: back.toward(front, 0.5), degrees }
}

fn point_at(line: [Car], distance: F64) -> Point {
  var left = distance, index = 0
  while index < line.size - 1 and left > length_of(line[index]) {
    left -= length_of(line[index])
    index += 1
  }

  point_on(line[index], left / length_of(line[index]))
}

fn is_straight(car: Car) -> Bool { car.exit == car.entry.opposite() }

fn length_of(car: Car) -> F64 {
  if is_straight(car) { tile_size } else { tile_size * pi / 4.0 }
}

// A curve is a quarter circle around the corner between its two sides.
fn point_on(car: Car, share: F64) -> Point {
  (from_entry, from_exit) = if is_straight(car) {
    (1.0 - share, share)
  } else {
    (1.0 - (share * pi / 2.0).sin(), 1.0 - (share * pi / 2.0).cos())
  }

  middle = middle_of(car.cell)
  entry = edge_of(car.entry)
  exit = edge_of(car.exit)
  Point {
    x: middle.x + entry.x * from_entry + exit.x * from_exit,
    y: middle.y + entry.y * from_entry + exit.y * from_exit,
  }
}

// The middle of a tile's side, from the middle of the tile.
table edge_of(side: Side) -> Point {
  :north => Point { x: 0.0, y: -50.0 }
  :east  => Point { x: 50.0, y: 0.0 }
  :south => Point { x: 0.0, y: 50.0 }
  :west  => Point { x: -50.0, y: 0.0 }
}
