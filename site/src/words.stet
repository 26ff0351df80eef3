// What the page says: the news, the verdicts, and the names of tiles and squares. A view keeps only
// its own labels and headings, and a map its own title and advice.
import ./design { Design }
import ./game { Game }
import ./grid { Cell }
import ./inspector { Flaw }
import ./railway { Move, Railway, Refusal, calls_at }
import ./tile { Terrain }
import ./train { Car }

// In a game.
pub const game_opening = "Choose a glowing tile to lay it before the engine."
pub const pull_undone = "That pull is taken back."
pub const start_over_undone = "Your journey is back."
pub const replay_begun = "This is the recorded journey."
pub const replay_stopped = "The replay is stopped. You can take it from here."
pub const too_many_ways = "There are too many ways to try."

// In the workshop, or on the way to it.
pub const workshop_opening = "Choose a tile, and then the squares to put it on."
pub const change_undone = "That change is taken back."
pub const replace_question = "Replace your draft?"

// About a homemade map's link.
pub const bad_link = "That link doesn't hold a map that can be played."
pub const link_copied = "The link is copied."
pub const link_not_copied = "This browser wouldn't copy the link, so here it is."

// Rows and columns are counted from 1, as a person would count them.
pub fn row_and_column(cell: Cell) -> Text { "row {cell.row + 1}, column {cell.column + 1}" }

pub fn name_of(terrain: Terrain) -> Text {
  match terrain {
    :ground(:wheat) => "wheat field"
    :ground(ground) => ground.name
    :track(rails) => rails.label
    :station(station, _) => "{station.title} station"
    :lake => "lake"
    :river => "river"
    :bridge => "bridge"
  }
}

fn the(terrain: Terrain) -> Text {
  if terrain is :station(_, _) { name_of(terrain) } else { "the {name_of(terrain)}" }
}

// Its name, and which way it runs if it's a station.
pub fn full_name_of(terrain: Terrain) -> Text {
  :station(_, is_upright) = terrain else return name_of(terrain)
  "{name_of(terrain)}, {if is_upright { "north to south" } else { "west to east" }}"
}

// All that a cell shows, for someone who can't see it.
pub fn describe(railway: Railway, cell: Cell) -> Text {
  terrain = railway.land.at(cell).terrain
  var parts: List<Text> = [full_name_of(terrain)]
  if terrain is :station(station, _) {
    parts.push(if railway.waiting.has(station) { "{station.passengers} waiting" } else { "empty" })
  }

  if car_on(cell, railway.train) is some(car) { parts.push(car) }
  if railway.refusal(cell) is none { parts.push("can be pulled") }
  "{row_and_column(cell)}: {parts.join(", ")}"
}

pub fn describe_drawn(design: Design, cell: Cell) -> Text {
  tile = "{row_and_column(cell)}: {full_name_of(design.at(cell))}"
  if car_on(cell, design.train()) is some(car) { "{tile}, {car}" } else { tile }
}

fn car_on(cell: Cell, train: [Car]) -> Text? {
  engine = train[train.size - 1]
  if engine.cell == cell { return "engine facing {engine.exit.name}" }
  if train.any(car => car.cell == cell) { "coach" } else { none }
}

pub fn explain(refusal: Refusal, railway: Railway, gap: Cell) -> Text {
  match refusal {
    :journey_over => "Everyone is aboard already."
    :not_track =>
      "You can't borrow {the(railway.land.at(gap).terrain)}. Only loose track comes out."
    :row_held => "The train is on that row, so it can't slide."
    :edge_ahead => "The engine is at the edge of the map, with nowhere to lay track."
    :does_not_join => {
      side = railway.engine().exit.opposite()
      "Those rails wouldn't join. The next tile needs a rail on its {side.name} side."
    }
    :blocked(terrain) =>
      "That would leave {the(terrain)} before the engine, and you can't build there."
  }
}

pub fn explain_flaw(flaw: Flaw) -> Text {
  match flaw {
    :no_station => "Add a station."
    :off_the_track => "The train must stand on loose track that joins."
    :rails_go_on => "The engine must start where its rails end."
    :no_way => "There's no way to win within {inspector.most_pulls} pulls."
    :too_many_ways => "{too_many_ways} Take away some track."
  }
}

// What happened in a move, and whether there's any way on.
pub fn report(move: Move, before: Railway, game: Game) -> Text {
  if game.railway.is_complete() { return "Everyone is aboard!" }
  served = before.waiting.filter(station => calls_at(move.route, station, game.railway.land))
  var text = "The train ran {move.route.size.with_noun("tile", "tiles")}"
  if not served.is_empty() {
    text += " and called at {served.map(station => Text(station.title)).join(" and ")}"
  }

  with_any_dead_end("{text}.", game)
}

pub fn welcome_back(game: Game) -> Text {
  with_any_dead_end("The train is where you left it.", game)
}

fn with_any_dead_end(news: Str, game: Game) -> Text {
  if game.is_stuck() {
    "{news} {dead_end(game.railway)} Undo a pull, or start over."
  } else {
    news
  }
}

fn dead_end(railway: Railway) -> Text {
  site = railway.site() else return "It has come to the edge of the map."
  ahead = railway.land.at(site).terrain
  if ahead.can_be_dug() {
    "No track can be laid from here."
  } else {
    "It can't get past {the(ahead)}."
  }
}

// `journey` is the shortest way to finish, if there's one of `most_pulls` or fewer.
pub fn advise(journey: List<Cell>?, most_pulls: Int) -> Text {
  pulls = journey
    else return "There's no way to finish from here within {most_pulls} pulls. Undo one, and ask again."

  "Pull the marked tile, at {row_and_column(pulls[0])}. You can finish in {pulls.size.with_noun("pull", "pulls")}."
}

// What the card says of a win of the player's own.
pub fn verdict(pulls: Int, par: Int, is_helped: Bool) -> Text {
  count = pulls.with_noun("pull", "pulls")
  if is_helped {
    "{count}, with help. Play it again on your own for stars."
  } else if pulls <= par {
    "{count}, and it can't be done in fewer."
  } else {
    "{count}. It can be done in {par}."
  }
}

pub fn replay_verdict(pulls: Int) -> Text {
  "The recorded journey takes {pulls.with_noun("pull", "pulls")}."
}
