// The browser's sound. It's behind a port, so that a test can listen.
import browser

// Times are in seconds, and pitches in hertz.
pub data Tone { delay: F64, length: F64, from: F64, to: F64 }

pub port Speaker {
  // A browser allows this only in answer to a click or a key press.
  turn_on()

  // This also drops the tones that are sounding or still to come.
  turn_off()

  // This does nothing while the speaker is off.
  play(tone: Tone)
}

pub data WebAudio {}

pub WebAudio is Speaker {
  fn turn_on(self) { open_audio() }
  fn turn_off(self) { close_audio() }
  fn play(self, tone: Tone) { play_tone(tone) }
}

var audio: AudioContext? = none

fn open_audio() {
  if @audio is none and window.supports("AudioContext") { @audio = AudioContext() }
}

action close_audio() {
  overlap if running

  context = @audio else return
  @audio = none
  await context.close()
}

fn play_tone(tone: Tone) {
  context = @audio else return
  start = context.current_time + tone.delay
  end = start + tone.length
  wave = OscillatorNode(context, type: :triangle)
  wave.frequency.set_value_at_time(tone.from, start)
  wave.frequency.exponential_ramp_to_value_at_time(tone.to, end)
  volume = GainNode(context)
  volume.gain.set_value_at_time(0.16, start)
  volume.gain.exponential_ramp_to_value_at_time(0.005, end)
  wave.connect(volume)
  volume.connect(context.destination)
  wave.start(start)
  wave.stop(end)
}
