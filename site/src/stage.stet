// Plays a move out, frame by frame.
import ./motion { Motion }
import ./scene { Scene }
import ./sound

// This is none while everything is at rest.
pub var frame: Scene? = none

pub fn show(motion: Motion) {
  sound.make(:lift)
  if not Window.matches_media("(prefers-reduced-motion: reduce)") { await animate(motion) }
  if motion.after.is_complete() { sound.make(:whistle) }
}

fn animate(motion: Motion) {
  @frame = motion.scene(0.0)
  start = await Window.next_frame()
  var seconds = 0.0
  while seconds < motion.run().to {
    @frame = motion.scene(seconds)
    later = (await Window.next_frame() - start) / 1000.0
    for cue in motion.cues(seconds, later) { sound.make(cue) }
    seconds = later
  }

  clear()
}

pub fn clear() { @frame = none }
