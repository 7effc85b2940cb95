// Each noise is a few short, falling or rising notes.
import browser
import ./saved
import ./scene/noises { Noise }

// A browser allows sound only after a click or a key press, so this is made for the first noise.
var audio: AudioContext? = none

// Every note since the last hush plays through this.
var output: GainNode? = none

// A note slides from one pitch to another, in hertz, as it dies away.
pub data Note { from: F64, to: F64, seconds: F64, volume: F64 }

table notes_of(noise: Noise) -> List<Note> {
  :strike   => [Note { from: 900.0, to: 240.0, seconds: 0.07, volume: 0.3 }]
  :edge     => [Note { from: 210.0, to: 130.0, seconds: 0.08, volume: 0.22 }]
  :hop      => [Note { from: 300.0, to: 620.0, seconds: 0.12, volume: 0.14 }]
  :bounce   => [Note { from: 165.0, to: 147.0, seconds: 0.35, volume: 0.3 }]
  :corner   => [Note { from: 1760.0, to: 1700.0, seconds: 0.25, volume: 0.12 }]
  :thump    => [Note { from: 340.0, to: 50.0, seconds: 0.2, volume: 0.5 }]
  :delivery => [chime(523.25), chime(659.25), chime(783.99), chime(1046.5)]
}

fn chime(pitch: F64) -> Note { Note { from: pitch, to: pitch, seconds: 0.7, volume: 0.14 } }

// Every note goes out through this, so that a test can listen.
pub port Speaker {
  start(note: Note, delay: F64)

  // Cuts off the notes that are still ringing, and those that are waiting out their delay.
  hush()
}

pub fn play(noise: Noise) {
  if not saved.has_sound { return }
  for i, note in notes_of(noise) { Speaker.start(note, F64(i) * 0.09) }
}

pub fn hush() { Speaker.hush() }

pub data WebAudio {}

pub WebAudio is Speaker {
  fn start(self, note: Note, delay: F64) { schedule(note, delay) }
  fn hush(self) { fade_out() }
}

fn schedule(note: Note, delay: F64) {
  if @audio is none and window.supports("AudioContext") { @audio = AudioContext() }
  context = @audio else return
  start = context.current_time + delay
  end = start + note.seconds
  tone = OscillatorNode(context, type: :triangle)
  tone.frequency.set_value_at_time(note.from, start)
  tone.frequency.exponential_ramp_to_value_at_time(note.to, end)
  volume = GainNode(context)
  volume.gain.set_value_at_time(note.volume, start)
  volume.gain.exponential_ramp_to_value_at_time(0.001, end)
  tone.connect(volume)
  volume.connect(output_of(context))
  tone.start(start)
  tone.stop(end)
}

fn output_of(context: AudioContext) -> GainNode {
  if @output is some(node) { return node }
  fresh = GainNode(context)
  fresh.connect(context.destination)
  @output = fresh
  fresh
}

// This takes a few milliseconds, since a dead stop would click.
fn fade_out() {
  node = @output else return
  _ = node.gain.set_target_at_time(0.0, node.context.current_time, 0.003)
  @output = none
}
