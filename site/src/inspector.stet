// The checks that a design has to pass before anyone plays it.
import ./design { Design }
import ./grid { Cell }
import ./puzzle { Puzzle }
import ./railway { Railway }
import ./solver { takes_at_least }
import ./train { Car, is_unbroken }

pub const most_pulls = 8

// The limit on each search of a homemade map, in the solver's steps. Lowering it would break links
// that have been sent already.
pub const most_steps = 3_000_000

pub type Flaw = no_station | off_the_track | rails_go_on | no_way | too_many_ways

// The design as a puzzle, whose journey is a shortest one. It fails with the first flaw that
// applies.
pub fn inspect(design: Design) -> Puzzle fails Flaw {
  spec has_station = any terrain in design.terrain { terrain is :station(_, _) }
  spec start = start_of(design)
  claim (fails :no_station) == not has_station
  claim (fails :off_the_track) == (has_station and start is none)
  claim (fails :rails_go_on)
    == (has_station and start is some(railway) and railway.engine().next(railway.land) is not none)
  claim if fails :no_way { start is some(railway) and takes_at_least(railway, 9) }
  claim if succeeds { is_start_of(result.start, design) }
  claim if succeeds {
    result.par() <= 8 and takes_at_least(result.start, result.par())
  }

  if not design.terrain.any(terrain => terrain is :station(_, _)) { fail :no_station }
  railway = start_of(design) else fail :off_the_track
  if railway.engine().next(railway.land) is not none { fail :rails_go_on }
  found = solver.search(railway, most_pulls, most_steps) catch _ { fail :too_many_ways }
  journey = found else fail :no_way
  Puzzle.of(railway, journey) else panic("the journey wins, and someone is waiting")
}

// Returns none unless the whole train stands on loose track that joins.
fn start_of(design: Design) -> Railway? {
  claim if result is some(railway) { is_start_of(railway, design) }
  claim if result is none {
    every train: List<Car> {
      not (is_train_of(train, design) and is_unbroken(train, design.land()))
    }
  }

  train = design.train()
  if train.size != design.stand.coaches + 1 { return none }
  if not train.all(car => design.at(car.cell) is :track(_)) { return none }
  Railway.of(design.land(), train)
}

// Whether the railway is just what was drawn, with someone waiting at every station.
pub spec fn is_start_of(railway: Railway, design: Design) -> Bool {
  railway.land.drifts == design.drifts
    and (every cell: Cell { railway.land.at(cell).terrain == design.at(cell) })
    and is_train_of(railway.train, design)
    and every terrain in design.terrain {
      if terrain is :station(station, _) { railway.waiting.has(station) }
    }
}

spec fn is_train_of(train: [Car], design: Design) -> Bool {
  train.size == design.stand.coaches + 1
    and train[train.size - 1].cell == design.stand.cell
    and train[train.size - 1].exit == design.stand.facing
    and every car in train { design.at(car.cell) is :track(_) }
}
