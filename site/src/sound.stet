// The doorbell, and the little band that follows the troupe about.
import browser
import storage
import ./rules/walk { Event }

live muting = storage.slot("muted", false)
pub live is_muted = @muting.value

// A browser allows sound only after a click or a key press, so this is made for the first note.
var audio: AudioContext? = none

// `pitch` is in semitones above middle C, and the note slides by `slide` more as it dies away.
data Note { pitch: F64, start: F64 = 0.0, length: F64 = 0.12, slide: F64 = 0.0 }

fn arpeggio(pitches: [F64], gap: F64, length: F64) -> List<Note> {
  List.filled_by(pitches.size, i => Note { pitch: pitches[i], start: F64(i) * gap, length })
}

fn tune(event: Event) -> List<Note> {
  match event {
    :rang => arpeggio([16.0, 12.0], 0.42, 1.5)
    :climbed => arpeggio([9.0, 14.0], 0.06, 0.1)
    :crouched => [Note { pitch: 5.0, length: 0.25, slide: -12.0 }]
    :stacked => [Note { pitch: 0.0, length: 0.35, slide: 24.0 }]
    :too_slow | :nothing_to_take_back => [Note { pitch: -10.0 }]
    :bumped => [Note { pitch: -14.0, length: 0.2, slide: -10.0 }]
    :cleared => arpeggio([7.0, 12.0, 16.0], 0.08, 0.3)
    :fell(_, _) => [
      Note { pitch: 26.0, length: 0.8, slide: -26.0 },
      Note { pitch: -14.0, start: 0.75, length: 0.25, slide: -10.0 },
    ]
    :arrived => arpeggio([-5.0, 0.0, 4.0, 7.0, 4.0, 7.0, 12.0], 0.13, 0.7)
  }
}

fn hertz(pitch: F64) -> F64 { 261.63 * (pitch / 12.0).exp2() }

pub fn toggle() { @muting.set(not @is_muted) }

pub fn play(event: Event) {
  if @is_muted { return }
  if @audio is none and window.supports("AudioContext") { @audio = AudioContext() }
  context = @audio else return
  for note in tune(event) { schedule(context, note) }
}

fn schedule(context: AudioContext, note: Note) {
  start = context.current_time + note.start
  end = start + note.length
  tone = OscillatorNode(context, type: :triangle)
  tone.frequency.set_value_at_time(hertz(note.pitch), start)
  tone.frequency.exponential_ramp_to_value_at_time(hertz(note.pitch + note.slide), end)
  volume = GainNode(context)
  volume.gain.set_value_at_time(0.2, start)
  volume.gain.exponential_ramp_to_value_at_time(0.004, end)
  tone.connect(volume)
  volume.connect(context.destination)
  tone.start(start)
  tone.stop(end)
}
