// Makes new maps from a seed. It scatters tiles at random, and keeps the first map for which the
// solver finds a journey that's neither trivial nor long.
import random { Rng }
import ./grid { Cell, Side, all_cells, cell_count, column_count, row_count }
import ./landscape { Drift, Landscape }
import ./puzzle { Puzzle }
import ./railway { Railway }
import ./sketch { Siding, add_train }
import ./solver
import ./tile { Ground, Rails, Station, Terrain, Tile }

const least_par = 5
const most_par = 6
const loose_rails = 10

// A seed always gives the same map, so that one can be shared by its address. Almost any change
// to this file changes those maps, which surveyor.tests won't allow.
pub fn survey(seed: Int) -> Puzzle {
  claim 5 <= result.journey.size <= 6 and result.par() == result.journey.size
  claim solver.takes_at_least(result.start, result.par())

  var rng = random.new(seed)
  loop {
    start = scatter(edit rng) else continue
    if start.engine().next(start.land) is not none { continue }
    journey = solver.shortest_journey(start, most_par) else continue
    if journey.size >= least_par and Puzzle.of(start, journey) is some(puzzle) { return puzzle }
  }
}

const name_heads: List<Text> = [
  "Nettle", "Otter", "Thistle", "Heron", "Barley", "Fox", "Willow", "Lark",
]

const name_tails: List<Text> = ["combe", "ford", "wick", "mere", "bury", "thwaite", "ton"]
const districts: List<Text> = ["Vale", "Downs", "Common", "Moor", "Junction"]

// The lists' sizes have no common factor, so 280 seeds in a row all get different names.
pub fn name_for(seed: Size) -> Text {
  head = name_heads[seed % name_heads.size]
  "{head}{name_tails[seed % name_tails.size]} {districts[seed % districts.size]}"
}

// The terrain of a map that's being laid out, in reading order.
type Plan { terrain: List<Terrain> }

fn scatter(edit rng: Rng) -> Railway? {
  var plan = Plan { terrain: List.filled_by(cell_count, _ => Terrain.ground(any_ground(edit rng))) }
  if rng.chance(0.5) { plan.add_river(edit rng) } else { plan.add_lakes(edit rng) }
  siding = plan.add_siding(edit rng)
  for station in rng.sample(Station.all, if rng.chance(0.4) { 3 } else { 2 }) {
    plan.put_on_ground(:station(station, is_upright: rng.chance(0.5)), edit rng)
  }

  for _ in 0..loose_rails { plan.put_on_ground(:track(any_rails(edit rng)), edit rng) }
  tiles = List.filled_by(cell_count, id => Tile { id, terrain: plan.terrain[id] })
  drifts = List.filled_by(row_count, _ => Drift.all[rng.below(2)])
  add_train(try Landscape.of(tiles, drifts), siding)
}

table ground_for(roll: Int) -> Ground {
  0..=4 => :meadow
  5..=7 => :wood
  8     => :pasture
  else  => :wheat
}

fn any_ground(edit rng: Rng) -> Ground { ground_for(rng.below(11)) }

// A crossing fits anywhere, which makes a map easy, so it's half as likely as each other shape.
fn any_rails(edit rng: Rng) -> Rails { Rails.all[rng.below(2 * Rails.all.size - 1) / 2] }

// The river keeps clear of the two columns on each side, where the train may start.
fn Plan.add_river(edit self, edit rng: Rng) {
  column = 2 + rng.below(column_count - 4)
  for row in 0..row_count { @terrain[Cell(row, column).index()] = :river }
  @terrain[Cell(rng.below(row_count), column).index()] = :bridge
}

fn Plan.add_lakes(edit self, edit rng: Rng) {
  for _ in 0..2 {
    middle = all_cells[rng.below(cell_count)]
    @terrain[middle.index()] = :lake
    for side in rng.sample(Side.all, 2) {
      if middle.beside(side) is some(shore) { @terrain[shore.index()] = :lake }
    }
  }
}

// The train starts at the west or the east edge, and faces into the map.
fn Plan.add_siding(edit self, edit rng: Rng) -> Siding {
  row = rng.below(row_count)
  is_west = rng.chance(0.5)
  columns = if is_west { [0, 1] } else { [column_count - 1, column_count - 2] }
  for column in columns { @terrain[Cell(row, column).index()] = :track(:across) }
  Siding { tail: Cell(row, columns[0]), entry: if is_west { :west } else { :east } }
}

fn Plan.put_on_ground(edit self, terrain: Terrain, edit rng: Rng) {
  free = all_cells.filter(cell => @terrain[cell.index()] is :ground(_))
  cell = rng.choice(free) else panic("a map has more ground than things to put on it")
  @terrain[cell.index()] = terrain
}
