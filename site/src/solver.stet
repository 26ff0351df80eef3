// Finds journeys by trying every pull. Nothing has to trust it, since a journey is played through
// the rules before it's recorded.
import ./grid { Cell, all_cells }
import ./railway { Railway }

pub fn open_pulls(railway: Railway) -> List<Cell> {
  all_cells.filter(cell => railway.refusal(cell) is none)
}

// The fewest pulls that collect everyone, or none if that would take more than `most_pulls`.
pub fn shortest_journey(railway: Railway, most_pulls: Int) -> List<Cell>? {
  for limit in 0..=most_pulls {
    if journey_within(railway, limit) is some(journey) { return journey }
  }

  none
}

fn journey_within(railway: Railway, limit: Int) -> List<Cell>? {
  if railway.is_complete() { return [] }
  if limit == 0 { return none }
  for gap in open_pulls(railway) {
    var after = copy railway
    _ = after.pull(gap) catch _ { panic("an open pull isn't refused") }
    if journey_within(after, limit - 1) is some(rest) { return [gap] + rest }
  }

  none
}
