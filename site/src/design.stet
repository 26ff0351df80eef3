// A map as its maker has drawn it, which may or may not be playable.
import json { Json }
import ./grid { Cell, Row, Side, cell_count, row_count }
import ./landscape { Drift, Landscape }
import ./railway { Railway }
import ./tile { Station, Terrain, Tile }
import ./train { Car }

pub const name_length = 30

pub type Name = Text where it.char_count() <= name_length
pub type Coaches = Int where 1 <= it <= 2

// Where the engine stands, the side that it will leave by, and how many coaches follow it.
pub data Stand { cell: Cell, facing: Side, coaches: Coaches }

// The terrain is in reading order, and there's a drift for each row.
pub type Design {
  pub readonly terrain: List<Terrain>,
  pub readonly drifts: List<Drift>,
  pub stand: Stand,
  pub name: Name,
}
  claim fits(@terrain, @drifts)

pub Design is Json

// Whether these fill a map, with no station on it twice.
pub fn fits(terrain: [Terrain], drifts: [Drift]) -> Bool {
  claim result
    == (terrain.size == cell_count
      and drifts.size == row_count
      and every station: Station { terrain.count(it => it.is_station(station)) <= 1 })

  terrain.size == cell_count
    and drifts.size == row_count
    and Station.all.all(station => terrain.count(it => it.is_station(station)) <= 1)
}

pub fn Design.of(
  take terrain: List<Terrain>,
  take drifts: List<Drift>,
  stand: Stand,
  take name: Name,
) -> Design? {
  if fits(terrain, drifts) { Design { terrain, drifts, stand, name } } else { none }
}

// The draft that a new browser has.
pub fn Design.first() -> Design {
  var design = Design {
    terrain: List.filled(cell_count, Terrain.ground(:meadow)),
    drifts: List.filled(row_count, Drift.west),
    stand: Stand { cell: Cell(2, 1), facing: :east, coaches: 1 },
    name: "",
  }

  design.put(Cell(2, 0), :track(:across))
  design.put(Cell(2, 1), :track(:across))
  design
}

pub fn Design.copy_of(railway: Railway, take name: Name) -> Design {
  engine = railway.engine()
  Design {
    terrain: railway.land.tiles.map(tile => tile.terrain),
    drifts: railway.land.drifts,
    stand: Stand { cell: engine.cell, facing: engine.exit, coaches: railway.train.size - 1 },
    name,
  }
}

pub fn Design.at(self, cell: Cell) -> Terrain { @terrain[cell.index()] }

pub fn Design.put(edit self, cell: Cell, terrain: Terrain) {
  claim @at(cell) == terrain
  claim @drifts == old @drifts and @stand == old @stand and @name == old @name

  // A station that was already there leaves meadow, and no other square changes.
  claim every other: Cell {
    is_left = terrain is :station(station, _) and old @at(other).is_station(station)
    other == cell or @at(other) == if is_left { Terrain.ground(:meadow) } else { old @at(other) }
  }

  if terrain is :station(station, _)
      and @terrain.find_where(it => it.is_station(station)) is some(at) {
    @terrain[at] = :ground(:meadow)
  }

  @terrain[cell.index()] = terrain
}

pub fn Design.turn(edit self, row: Row) {
  claim every other: Row { (@drifts[other] != old @drifts[other]) == (other == row) }
  claim @terrain == old @terrain and @stand == old @stand and @name == old @name

  @drifts[row] = if @drifts[row] == :west { :east } else { :west }
}

pub const default_name = "My map"

// The same design, with the name that it's played under.
pub fn Design.named(self) -> Design {
  claim result.terrain == @terrain and result.drifts == @drifts and result.stand == @stand
  claim if @name.is_blank() { result.name == "My map" } else { result.name == @name }

  if @name.is_blank() { Design { ..self, name: default_name } } else { self }
}

// Whether any of its maker's work would go, if `replacement` took its place.
pub fn Design.is_lost_to(self, replacement: Design) -> Bool {
  @named() != Design.first().named() and @named() != replacement.named()
}

// Each tile's id is its position in reading order, as on every other map.
pub fn Design.land(self) -> Landscape {
  claim result.drifts == @drifts and every cell: Cell { result.at(cell).terrain == @at(cell) }

  tiles = List.filled_by(cell_count, id => Tile { id, terrain: @terrain[id] })
  Landscape.of(tiles, @drifts) else panic("a design fills its map")
}

// The cars, from the last coach to the engine. The coaches follow the rails behind the engine, and
// go straight where there are none. Any that would be off the map are left out.
pub fn Design.train(self) -> List<Car> {
  engine = @car_at(@stand.cell, @stand.facing)
  first = @car_behind(engine) else return [engine]
  if @stand.coaches == 2 and @car_behind(first) is some(second) { return [second, first, engine] }
  [first, engine]
}

fn Design.car_behind(self, car: Car) -> Car? {
  @car_at(try car.cell.beside(car.entry), car.entry.opposite())
}

fn Design.car_at(self, cell: Cell, exit: Side) -> Car {
  Car { cell, entry: @at(cell).exit(exit) else exit.opposite(), exit }
}
