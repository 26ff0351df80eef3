import ./atlas

// Every move of every recorded journey.
fn recorded_motions() -> List<Motion> {
  var motions = List<Motion>()
  for chapter in atlas.chapters {
    var railway = chapter.puzzle().start
    for gap in chapter.puzzle().journey {
      before = copy railway
      move = railway.pull(gap) catch _ { panic("a recorded pull is allowed") }
      motions.push(Motion { before, move, after: railway })
    }
  }

  motions
}

fn gap_between(a: Point, b: Point) -> F64 { (a.x - b.x).hypot(a.y - b.y) }

fn looks_like(a: Scene, b: Scene) -> Bool {
  a.pieces == b.pieces
    and a.waiting == b.waiting
    and a.held_rows == b.held_rows
    and a.cars.size == b.cars.size
    and a.cars.all(car => b.cars.any(other => gap_between(car.at, other.at) < 2.0))
}

test "a move begins with the map as it was, and ends with it as the rules left it" {
  for motion in recorded_motions() {
    expect looks_like(motion.scene(0.0), at_rest(motion.before))
    expect looks_like(motion.scene(motion.run().to), at_rest(motion.after))
  }
}

test "the train stands still until every tile is down, and then never jumps" {
  for motion in recorded_motions() {
    var last = motion.scene(motion.run().from)
    expect last.pieces == at_rest(motion.after).pieces and last.cars == motion.scene(0.0).cars
    for frame in 1..=150 {
      next = motion.scene(motion.run().from + F64(frame) / 60.0)
      for i, car in next.cars { expect gap_between(car.at, last.cars[i].at) < 12.0 }
      last = next
    }
  }
}

test "each tile is heard to land once, and a bell rings for each station that's served" {
  for motion in recorded_motions() {
    var cues = List<Cue>()
    for frame in 0..100 {
      cues += motion.cues(F64(frame) / 20.0, F64(frame + 1) / 20.0)
    }

    expect cues.filter(cue => cue is :clack | :thud) == [Cue.clack, Cue.thud]
    expect cues.count(cue => cue == :bell) == motion.before.waiting.size - motion.after.waiting.size
  }
}
