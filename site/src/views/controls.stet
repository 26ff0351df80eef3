import icons { Icon }
import ../play

pub view Controls() {
  <div class="controls">
    <button class.urged={play.is_stuck} disabled={not play.can_undo} on.click={play.undo()}>
      <Icon name={icons.undo_2}/>"Undo"
    </button>
    <button disabled={not play.can_start_over} on.click={play.start_over()}>
      <Icon name={icons.rotate_ccw}/>"Start over"
    </button>
    <button disabled={not play.can_ask_for_hint} on.click={play.ask_for_hint()}>
      <Icon name={icons.lightbulb}/>"Hint"
    </button>
    <button
      on.click={if play.is_replay_running { play.stop_replay() } else { play.start_replay() }}
    >
      if play.is_replay_running {
        <Icon name={icons.square}/>"Stop"
      } else {
        <Icon name={icons.play}/>"Show me"
      }
    </button>
    if play.can_resume {
      <button class="resume" on.click={play.resume()}>
        <Icon name={icons.arrow_left}/>"Back to my journey"
      </button>
    }
  </div>
}
