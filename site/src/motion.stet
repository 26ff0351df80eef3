// A move as it's seen. The rules have already made it, and this only shows the way there.
import math { pi }
import ./railway { Move, Railway, calls_at }
import ./scene { Piece, Point, Scene, at_rest, distance_to, held_rows, middle_of, poses }
import ./tile { Station }
import ./train { Car }

// A stretch of the move, in seconds from its beginning.
pub data Phase { from: F64, to: F64 }

const track_flight = Phase { from: 0.0, to: 0.7 }
const row_slide = Phase { from: 0.14, to: 0.44 }
const ground_flight = Phase { from: 0.34, to: 0.9 }

// How much of the phase is done, which eases in and out.
fn Phase.share(self, seconds: F64) -> F64 {
  (1.0 - (((seconds - @from) / (@to - @from)).clamp(0.0, 1.0) * pi).cos()) / 2.0
}

pub data Motion { before: Railway, move: Move, after: Railway }

// The train waits until every tile is down, since its route may cross any of them.
pub fn Motion.run(self) -> Phase {
  Phase { from: ground_flight.to, to: ground_flight.to + 0.25 + 0.24 * F64(@move.route.size) }
}

// All the rails that the train is on during the move.
fn Motion.line(self) -> List<Car> { @before.train + @move.route }

// How far along that line the engine is.
fn Motion.distance(self, seconds: F64) -> F64 {
  start = distance_to(@before.train)
  start + (distance_to(@line()) - start) * @run().share(seconds)
}

pub fn Motion.scene(self, seconds: F64) -> Scene {
  distance = @distance(seconds)
  pieces = at_rest(@before).pieces.map(piece => @moved(piece, seconds))
  Scene {
    pieces: pieces.sorted_by(piece => @layer_of(piece)),
    cars: poses(@line(), distance, @before.train.size),
    waiting: @waiting(distance),
    held_rows: held_rows(if @run().share(seconds) < 0.5 { @before } else { @after }),
  }
}

fn Motion.moved(self, piece: Piece, seconds: F64) -> Piece {
  id = piece.tile.id
  end = middle_of(@after.land.find(id) else panic("no tile leaves the map"))
  if id == @before.land.at(@move.gap).id { return flying(piece, end, track_flight.share(seconds)) }
  if id != @before.land.displaced(@move.gap, @move.site).id {
    return Piece { ..piece, at: piece.at.toward(end, row_slide.share(seconds)) }
  }

  // The displaced tile may have to slide to the site with its row before it's lifted.
  slid = Piece { ..piece, at: piece.at.toward(middle_of(@move.site), row_slide.share(seconds)) }
  flying(slid, end, ground_flight.share(seconds))
}

fn flying(piece: Piece, end: Point, share: F64) -> Piece {
  lift = (4.0 * share * (1.0 - share)).sqrt()
  Piece { ..piece, at: piece.at.toward(end, share), lift }
}

// Tiles in the air are painted over the rest, and the new track over the ground that it displaces.
fn Motion.layer_of(self, piece: Piece) -> Int {
  if piece.lift == 0.0 { 0 } else if piece.tile == @before.land.at(@move.gap) { 2 } else { 1 }
}

fn Motion.waiting(self, distance: F64) -> List<Station> {
  @before.waiting.filter(station => not @has_reached(station, distance))
}

// Passengers get on as the engine draws level with the middle of their platform.
fn Motion.has_reached(self, station: Station, distance: F64) -> Bool {
  index = @move.route.find_where(car => calls_at([car], station, @after.land)) else return false
  distance >= distance_to(@before.train + @move.route[..index + 1]) - 10.0
}

pub type Cue = lift | clack | thud | chuff | bell | whistle

const chuff_spacing = 50.0

// The sounds that fall between two frames.
pub fn Motion.cues(self, from: F64, to: F64) -> List<Cue> {
  (start, end) = (@distance(from), @distance(to))
  var cues = List<Cue>()
  if from < track_flight.to <= to { cues.push(:clack) }
  if from < ground_flight.to <= to { cues.push(:thud) }
  if (start / chuff_spacing).floor() < (end / chuff_spacing).floor() { cues.push(:chuff) }
  if @waiting(start) != @waiting(end) { cues.push(:bell) }
  cues
}
