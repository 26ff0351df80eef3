import icons { Icon }
import ../play

pub view Controls() {
  <div class="controls">
    <button class.urged={play.is_stuck} disabled={not play.can_undo} on.click={play.undo()}>
      <Icon name={icons.undo_2}/>"Undo"
    </button>
    <button disabled={not play.can_undo} on.click={play.start_over()}>
      <Icon name={icons.rotate_ccw}/>"Start over"
    </button>
  </div>
}
