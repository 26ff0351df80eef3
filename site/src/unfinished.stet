// The journeys that the player has begun and not yet won, which the browser keeps.
import json { Json }
import storage
import ./game { Game }
import ./grid { Cell }
import ./outing { Place }

// Only the pulls are kept, so a game can't come back except by the rules.
data Unfinished { journeys: Map<Place, List<Cell>> = Map() }
Unfinished is Json

live saved = storage.slot("borrowed-track.unfinished", Unfinished {})

pub fn journey(place: Place) -> List<Cell> { @saved.value.journeys.get(place) else [] }

// A game that's won, or back at its start, leaves nothing to go on with.
pub fn keep(place: Place, game: Game) {
  if game.journey.is_empty() or game.railway.is_complete() {
    @saved.change(it => _ = it.journeys.swap_remove(place))
  } else {
    @saved.change(it => it.journeys[place] = game.journey)
  }
}
