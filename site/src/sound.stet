// The page's noises, which are all made from plain tones.
import browser
import storage
import ./motion { Cue }

live preference = storage.slot("borrowed-track.sound", true)
pub live is_on = @preference.value

pub fn toggle() { @preference.set(not @is_on) }

// A browser allows sound only after a click or a key press, so this is made for the first note.
var audio: AudioContext? = none

// A note glides from one pitch to another as it dies away. Times are in seconds.
data Note { from: F64, to: F64, length: F64, volume: F64, delay: F64 = 0.0 }

fn notes_for(cue: Cue) -> List<Note> {
  match cue {
    :lift => [Note { from: 260.0, to: 520.0, length: 0.14, volume: 0.1 }]
    :clack => [Note { from: 880.0, to: 300.0, length: 0.07, volume: 0.2 }]
    :thud => [Note { from: 170.0, to: 70.0, length: 0.14, volume: 0.25 }]
    :chuff => [Note { from: 130.0, to: 85.0, length: 0.08, volume: 0.12 }]
    :bell => chord([1046.5, 1568.0], length: 0.7, delay: 0.0)
    :whistle => {
      pitches = [587.3, 740.0, 880.0]
      chord(pitches, length: 0.25, delay: 0.15) + chord(pitches, length: 1.1, delay: 0.4)
    }
  }
}

fn chord(pitches: [F64], length: F64 = 1.0, delay: F64 = 0.0) -> List<Note> {
  pitches.map(pitch => Note { from: pitch, to: pitch, length, volume: 0.06, delay })
}

// A test can put an ear in the place of the browser's speaker.
pub port Speaker {
  play(cue: Cue)
}

pub fn make(cue: Cue) {
  if @is_on { Speaker.play(cue) }
}

pub data BrowserSpeaker {}

pub BrowserSpeaker is Speaker {
  fn play(self, cue: Cue) { sound_notes(cue) }
}

fn sound_notes(cue: Cue) {
  if @audio is none and window.supports("AudioContext") { @audio = AudioContext() }
  context = @audio else return
  for note in notes_for(cue) { sound_note(context, note) }
}

fn sound_note(context: AudioContext, note: Note) {
  start = context.current_time + note.delay
  end = start + note.length
  tone = OscillatorNode(context, type: :triangle)
  tone.frequency.set_value_at_time(note.from, start)
  tone.frequency.exponential_ramp_to_value_at_time(note.to, end)
  volume = GainNode(context)
  volume.gain.set_value_at_time(0.001, start)
  volume.gain.exponential_ramp_to_value_at_time(note.volume, start + 0.012)
  volume.gain.exponential_ramp_to_value_at_time(0.001, end)
  tone.connect(volume)
  volume.connect(context.destination)
  tone.start(start)
  tone.stop(end)
}
