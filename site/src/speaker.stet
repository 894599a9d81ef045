// The browser's audio. It's behind a port, so that a test can hear when it's started.
import browser

pub port Speaker {
  // Starts the sound, or wakes it. A browser may allow that only during a key press or a touch.
  wake()
  play(frequencies: [F64])
}

pub data BrowserSpeaker {}

var audio: AudioContext? = none

// A request that the browser doesn't allow is left waiting, so each press makes its own.
action start_audio() {
  overlap if running

  if @audio is none and window.supports("AudioContext") { @audio = AudioContext() }
  context = @audio else return
  if context.state is :running { return }

  // If the device is busy, the game goes on in silence until the next press.
  await context.resume() catch _ { return }
}

pub BrowserSpeaker is Speaker {
  fn wake(self) { start_audio() }

  fn play(self, frequencies: [F64]) {
    context = speaker.audio else return

    // Notes that were queued while it slept would all sound together when it woke.
    if context.state is not :running { return }
    for index, frequency in frequencies {
      start = context.current_time + 0.09 * F64(index)
      tone = OscillatorNode(context, frequency: frequency, type: :triangle)
      volume = GainNode(context)
      volume.gain.set_value_at_time(0.12, start)
      volume.gain.exponential_ramp_to_value_at_time(0.001, start + 0.4)
      tone.connect(volume)
      volume.connect(context.destination)
      tone.start(start)
      tone.stop(start + 0.4)
    }
  }
}
