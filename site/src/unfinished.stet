// The journeys that the player has begun and not yet won, which the browser keeps.
import json { Json }
import storage
import ./game { Game }
import ./grid { Cell }
import ./outing { Place }

// Only the pulls and the help are kept, so a game can't come back except by the rules.
data Unfinished { journeys: Map<Place, List<Cell>> = Map(), helped: Set<Place> = Set() }
Unfinished is Json

// A game that's won, or is as good as new, leaves nothing to go on with.
fn Unfinished.keep(edit self, place: Place, game: Game) {
  spec is_under_way = game.railway.waiting.size > 0 and (game.journey.size > 0 or game.is_helped)
  claim if is_under_way { @journeys.get(place) == game.journey } else { not @journeys.has(place) }
  claim @helped.has(place) == (is_under_way and game.is_helped)
  claim every other: Place {
    if other != place {
      @journeys.get(other) == old @journeys.get(other)
        and @helped.has(other) == old @helped.has(other)
    }
  }

  if game.is_fresh() or game.railway.is_complete() {
    _ = @journeys.swap_remove(place)
    @helped.swap_remove(place)
  } else {
    @journeys[place] = game.journey
    if game.is_helped { @helped.add(place) } else { @helped.swap_remove(place) }
  }
}

live saved = storage.slot("borrowed-track.unfinished", Unfinished {})

// These are kept apart, since a tab from before the workshop couldn't read them, and would then
// lose the journeys on every other map.
live homemade = storage.slot("borrowed-track.unfinished-homemade", Unfinished {})

fn holding(place: Place) -> Unfinished {
  if place is :homemade(_) { @homemade.value } else { @saved.value }
}

pub fn has(place: Place) -> Bool { holding(place).journeys.has(place) }

pub fn journey(place: Place) -> List<Cell> { holding(place).journeys.get(place) else [] }

pub fn is_helped(place: Place) -> Bool { holding(place).helped.has(place) }

pub fn keep(place: Place, game: Game) {
  if place is :homemade(_) {
    @homemade.change(it => it.keep(place, game))
  } else {
    @saved.change(it => it.keep(place, game))
  }
}
