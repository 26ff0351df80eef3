// The game that's on the table, and what a player can do to it.
import ./grid { Cell }
import ./inspector
import ./motion { Motion }
import ./outing { Outing }
import ./progress
import ./scene { at_rest }
import ./solver
import ./stage
import ./timeline { Timeline }
import ./unfinished
import ./words

// This first map is never seen: navigation.stet opens the right one before anything is painted.
pub var outing = Outing.of_chapter(1)
var timeline = Timeline(@outing.puzzle)
pub live game = @timeline.game

// The line under the map.
pub var news: Text = words.game_opening

// The tile that a hint, or the replay, is pointing out.
pub var hint: Cell? = none

// Show me plays the replay, in a game of its own that finishes nothing and isn't saved. That game
// stays on the table once the replay has stopped. If the player then makes a pull in it, it becomes
// their journey, and a helped one.
pub var is_replay = false
pub live is_replay_running = run_replay.running

pub live shown = stage.frame else at_rest(@game.railway)
pub live is_moving = stage.frame is not none or @is_replay_running
pub live is_stuck = not @is_moving and @game.is_stuck()
pub live has_arrived = not @is_moving and @game.railway.is_complete()
pub live can_undo = @timeline.can_undo()
pub live can_start_over = not @game.is_fresh()
pub live can_ask_for_hint = not @is_moving and not @game.railway.is_complete()
pub live can_resume = @is_replay and unfinished.has(@outing.place)

// This is about the player's own journey, even while the replay has set that aside.
pub live is_helped = if @is_replay { unfinished.is_helped(@outing.place) } else { @game.is_helped }

// Each of the next three functions begins by calling the one before it, so only one is ever needed.
// `interrupt` keeps the game, `clear_table` gives a new one, and `resume` the one that's saved.

// Stops any move or replay, and takes away the mark on a tile.
pub fn interrupt() {
  pull.stop()
  run_replay.stop()
  stage.clear()
  @hint = none
}

// Goes back to the map's start, with nothing to undo. What's saved stays as it is.
fn clear_table() {
  interrupt()
  @timeline = Timeline(@outing.puzzle)
  @is_replay = false
  @news = words.game_opening
}

// Brings back the player's unfinished journey on this map. If the map has changed since that was
// saved, it goes as far as the rules allow.
pub fn resume() {
  clear_table()
  if unfinished.is_helped(@outing.place) { @timeline.accept_help() }
  for gap in unfinished.journey(@outing.place) {
    _ = @timeline.pull(gap) catch _ { break }
  }

  if @game.pulls() > 0 { @news = words.welcome_back(@game) }
}

pub fn open(take chosen: Outing) {
  @outing = chosen
  resume()
}

pub fn announce(message: Str) { @news = message }

// A click during a move is ignored, since the tile under the pointer isn't where it will end up.
pub action pull(gap: Cell) {
  skip if running

  if @is_replay_running { return }
  await make_move(gap)
}

fn make_move(gap: Cell) {
  before = copy @game
  move = @timeline.pull(gap) catch refusal {
    @news = words.explain(refusal, before.railway, gap)
    return
  }

  @hint = none
  @news = ""
  if not @is_replay_running { @is_replay = false }  // The player's own pull takes the game over.
  save()
  await stage.show(Motion { before: before.railway, move, after: @game.railway })
  @news = words.report(move, before.railway, @game)
}

fn save() {
  if @is_replay { return }
  unfinished.keep(@outing.place, @game)
  if @game.win() is some(win) and @outing.place is :chapter(number) { progress.record(number, win) }
}

// The search has a limit, since each further pull makes it several times slower.
pub fn ask_for_hint() {
  if not @can_ask_for_hint { return }
  most_pulls = @outing.puzzle.par() + 1
  most_steps = if @outing.place is :homemade(_) { some(inspector.most_steps) } else { none }
  journey = solver.search(@game.railway, most_pulls, most_steps) catch _ {
    @hint = none
    @news = words.too_many_ways
    return
  }

  @hint = journey?.first()
  @news = words.advise(journey, most_pulls)
  if @hint is not none {
    @timeline.accept_help()
    save()
  }
}

pub fn undo() {
  if not @can_undo { return }
  interrupt()
  @news = if @game.pulls() == 0 { words.start_over_undone } else { words.pull_undone }
  @timeline.undo()
  save()
}

// During the replay, it's the journey that was set aside that's dropped, and not the replay's game.
pub fn start_over() {
  if not @can_start_over { return }
  if @is_replay { resume() } else { interrupt() }
  @timeline.start_over()
  @news = words.game_opening
  save()
}

pub fn start_replay() {
  clear_table()
  @is_replay = true
  @timeline.accept_help()
  @news = words.replay_begun
  run_replay()
}

action run_replay() {
  skip if running

  for gap in copy @outing.puzzle.journey {
    await sleep(300ms)
    @hint = gap
    await sleep(900ms)
    await make_move(gap)
  }
}

pub fn stop_replay() {
  interrupt()
  @news = if @has_arrived { "" } else { words.replay_stopped }
}
