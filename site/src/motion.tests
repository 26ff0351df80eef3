import ./atlas
import ./tile { Tile }

// Every move of every recorded journey.
fn recorded_motions() -> List<Motion> {
  var motions = List<Motion>()
  for chapter in atlas.chapters {
    var railway = chapter.puzzle().start
    for gap in chapter.puzzle().journey {
      before = copy railway
      move = railway.pull(gap) catch _ { panic("a recorded pull is allowed") }
      motions.push(Motion { before, move, after: railway })
    }
  }

  motions
}

fn gap_between(a: Point, b: Point) -> F64 { (a.x - b.x).hypot(a.y - b.y) }

fn looks_like(a: Scene, b: Scene) -> Bool {
  a.pieces == b.pieces
    and a.waiting == b.waiting
    and a.held_rows == b.held_rows
    and a.cars.size == b.cars.size
    and a.cars.all(car => b.cars.any(other => gap_between(car.at, other.at) < 2.0))
}

test "a move begins with the map as it was, and ends with it as the rules left it" {
  for motion in recorded_motions() {
    expect looks_like(motion.scene(0.0), at_rest(motion.before))
    expect looks_like(motion.scene(motion.run().to), at_rest(motion.after))
  }
}

test "the train stands still until every tile is down, and then never jumps" {
  for motion in recorded_motions() {
    var last = motion.scene(motion.run().from)
    expect last.pieces == at_rest(motion.after).pieces and last.cars == motion.scene(0.0).cars
    for frame in 1..=150 {
      next = motion.scene(motion.run().from + F64(frame) / 60.0)
      for i, car in next.cars { expect gap_between(car.at, last.cars[i].at) < 12.0 }
      last = next
    }
  }
}

// The scenes of a move, at 60 a second.
fn frames_of(motion: Motion) -> List<Scene> {
  count = (motion.run().to * 60.0).ceil().to_int() else panic("a move takes a few seconds")
  List.filled_by(count + 1, frame => motion.scene(F64(frame) / 60.0))
}

fn piece_for(scene: Scene, id: Int) -> Piece {
  scene.pieces.first_where(piece => piece.tile.id == id) else panic("every tile is drawn")
}

test "a tile that's on the ground moves only along the pulled row, and never jumps" {
  for motion in recorded_motions() {
    frames = frames_of(motion)
    for at in 1..frames.size {
      for piece in frames[at].pieces {
        was = piece_for(frames[at - 1], piece.tile.id)
        if piece.lift > 0.0 or was.lift > 0.0 or piece.at == was.at { continue }
        expect piece.at.y == middle_of(motion.move.gap).y and was.at.y == piece.at.y
        expect gap_between(piece.at, was.at) < 10.0
      }
    }
  }
}

test "the displaced ground is lifted from before the engine, and tiles in the air are on top" {
  for motion in recorded_motions() {
    pulled = motion.before.land.at(motion.move.gap)
    filler = motion.after.land.at(motion.after.land.far_end(motion.move.gap.row))
    if filler != pulled {
      lifted = piece_for(motion.scene(ground_flight.from), filler.id)
      expect gap_between(lifted.at, middle_of(motion.move.site)) < 50.0
    }

    flying: List<Tile> = if filler == pulled { [pulled] } else { [filler, pulled] }
    pieces = motion.scene(0.5).pieces
    expect pieces.filter(piece => piece.lift > 0.0).map(piece => piece.tile) == flying
    expect pieces[pieces.size - flying.size..].map(piece => piece.tile) == flying
  }
}

test "passengers are seen to board while the engine is in their station" {
  for motion in recorded_motions() {
    frames = frames_of(motion)
    for station in motion.before.waiting {
      boarding = frames.first_where(scene => not scene.waiting.has(station)) else continue
      platform = boarding.pieces.first_where(piece => piece.tile.terrain.is_station(station))
        else panic("every station is drawn")

      expect gap_between(boarding.cars[0].at, platform.at) < 25.0
    }
  }
}

test "each tile is heard to land once, and a bell rings for each station that's served" {
  for motion in recorded_motions() {
    var cues = List<Cue>()
    for frame in 0..100 {
      cues += motion.cues(F64(frame) / 20.0, F64(frame + 1) / 20.0)
    }

    expect cues.filter(cue => cue is :clack | :thud) == [Cue.clack, Cue.thud]
    expect cues.count(cue => cue == :bell) == motion.before.waiting.size - motion.after.waiting.size
  }
}
