// Plays a move out, frame by frame.
import ./motion { Motion }
import ./scene { Scene }

// This is none while everything is at rest.
pub var frame: Scene? = none

pub fn show(motion: Motion) {
  if Window.matches_media("(prefers-reduced-motion: reduce)") { return }
  @frame = motion.scene(0.0)
  var seconds = 0.0, last_time = await Window.next_frame()
  while seconds < motion.run().to {
    @frame = motion.scene(seconds)
    time = await Window.next_frame()
    seconds += (time - last_time) / 1000.0
    last_time = time
  }

  clear()
}

pub fn clear() { @frame = none }
