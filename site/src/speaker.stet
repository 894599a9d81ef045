// The browser's audio. It's behind a port, so that a test can hear when it's started.
import browser

pub port Speaker {
  // A browser may allow this only during a key press or a touch.
  wake()
  play(frequencies: [F64])
}

pub data BrowserSpeaker {}

var audio: AudioContext? = none

fn start_audio() {
  if @audio is none and window.supports("AudioContext") { @audio = AudioContext() }
}

pub BrowserSpeaker is Speaker {
  fn wake(self) { start_audio() }

  fn play(self, frequencies: [F64]) {
    context = speaker.audio else return
    for index, frequency in frequencies {
      start = context.current_time + 0.09 * F64(index)
      tone = OscillatorNode(context, frequency: frequency, type: :triangle)
      volume = GainNode(context)
      volume.gain.set_value_at_time(0.12, start)
      volume.gain.exponential_ramp_to_value_at_time(0.001, start + 0.4)
      tone.connect(volume)
      volume.connect(context.destination)
      tone.start(start)
      tone.stop(start + 0.4)
    }
  }
}
