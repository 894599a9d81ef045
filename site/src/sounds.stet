// A few soft notes. Each kind of gate has a pair that its inverse plays backward.
import browser
import storage
import ./rules/pose { Change }

live muted = storage.slot("muted", false)
pub live is_muted = @muted.value

// A browser allows sound only after a click or a key press, so this is made for the first note.
var audio: AudioContext? = none

pub fn toggle() { @muted.set(not @is_muted) }

pub fn gate(change: Change) {
  match change {
    :mirror => play([523.3, 659.3, 523.3])
    :flip => play([659.3, 523.3, 659.3])
    :turn_right => play([440.0, 587.3])
    :turn_left => play([587.3, 440.0])
    :grow => play([523.3, 261.6])
    :shrink => play([261.6, 523.3])
  }
}

pub fn scrape() { play([92.5]) }
pub fn parked() { play([392.0, 523.3, 659.3, 784.0, 1046.5]) }

fn play(frequencies: [F64]) {
  if @is_muted { return }
  if @audio is none and window.supports("AudioContext") { @audio = AudioContext() }
  context = @audio else return
  for index, frequency in frequencies {
    start = context.current_time + 0.09 * F64(index)
    tone = OscillatorNode(context, frequency: frequency, type: :triangle)
    volume = GainNode(context)
    volume.gain.set_value_at_time(0.12, start)
    volume.gain.exponential_ramp_to_value_at_time(0.001, start + 0.4)
    tone.connect(volume)
    volume.connect(context.destination)
    tone.start(start)
    tone.stop(start + 0.4)
  }
}
