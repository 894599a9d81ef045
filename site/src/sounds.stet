// A few soft notes. Each kind of gate has a pair that its inverse plays backward.
import storage
import ./rules/pose { Change }
import ./speaker { Speaker }

live muted = storage.slot("muted", false)
pub live is_muted = @muted.value

pub fn toggle() { @muted.set(not @is_muted) }

// Call this during the player's own press or touch.
pub fn wake() {
  if not @is_muted { Speaker.wake() }
}

pub fn gate(change: Change) {
  match change {
    :mirror => play([523.3, 659.3, 523.3])
    :flip => play([659.3, 523.3, 659.3])
    :turn_right => play([440.0, 587.3])
    :turn_left => play([587.3, 440.0])
    :grow => play([523.3, 261.6])
    :shrink => play([261.6, 523.3])
  }
}

pub fn scrape() { play([92.5]) }
pub fn parked() { play([392.0, 523.3, 659.3, 784.0, 1046.5]) }

fn play(frequencies: [F64]) {
  if not @is_muted { Speaker.play(frequencies) }
}
