// Each move has a note, so every dance has a tune of its own.
import browser
import storage

import ./gait { Move, slowest }

// These are semitones above the A below middle C. No two notes of a pentatonic scale clash.
const scale = [0, 3, 5, 7, 10, 12, 15, 17, 19, 22, 24, 27]

live muted = storage.slot("muted", false)
pub live is_on = not @muted.value

var audio: AudioContext? = none

// Some browsers only let sound be started by a click or a key press, and not by a later frame.
pub fn wake() {
  if @is_on and @audio is none and window.supports("AudioContext") { @audio = AudioContext() }
}

pub fn toggle() {
  @muted.set(@is_on)
  wake()
}

pub fn thud() { ring(75.0, loudness: 0.35, seconds: 0.25) }

pub fn chime(move: Move) {
  thud()
  ring(pitch(move), loudness: 0.2, seconds: 1.4)
  ring(pitch(move) * 4.0, loudness: 0.04, seconds: 0.35)
}

// A faster move is higher. A turn to the right raises it, and one to the left lowers it.
fn pitch(move: Move) -> F64 {
  degree = 3 + (move.pace - slowest) / 24 + move.turn / 40
  220.0 * (F64(scale[degree]) / 12.0).exp2()
}

fn ring(frequency: F64, loudness: F64 = 0.2, seconds: F64 = 1.0) {
  if not @is_on { return }
  context = @audio else return
  now = context.current_time
  tone = OscillatorNode(context, frequency: frequency, type: :sine)
  volume = GainNode(context)
  volume.gain.set_value_at_time(0.0, now)
  volume.gain.linear_ramp_to_value_at_time(loudness, now + 0.008)
  volume.gain.exponential_ramp_to_value_at_time(0.001, now + seconds)
  tone.connect(volume)
  volume.connect(context.destination)
  tone.start(now)
  tone.stop(now + seconds)
}
