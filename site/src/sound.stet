// The noises from inside the box, which are all made of short tones.
import browser

// This matches the sliding animation, in seconds.
const slide_time = 0.34

// A browser allows sound only after a click or a key press, so this is made for the first tone.
var audio: AudioContext? = none

// The battery rattles along, and then hits something.
pub fn slide(rattles: Int) {
  if rattles == 0 { return }
  for index in 0..rattles {
    // It speeds up as it goes.
    delay = slide_time * (F64(index) / F64(rattles)).sqrt()
    play(Tone { delay, pitch: 520.0, end_pitch: 240.0, seconds: 0.04, volume: 0.07 })
  }

  play(Tone { delay: slide_time, pitch: 190.0, end_pitch: 55.0, seconds: 0.22, volume: 0.5 })
}

pub fn fanfare() {
  for index, pitch in [523.25, 659.25, 783.99, 1046.5] {
    delay = 0.55 + F64(index) * 0.09
    play(Tone { delay, pitch, end_pitch: pitch, seconds: 0.6, volume: 0.14 })
  }
}

// Ends the tones that are playing, and those that are still to come.
pub fn hush() {
  context = @audio.take() else return
  await context.close()
}

type Tone { delay: F64, pitch: F64, end_pitch: F64, seconds: F64, volume: F64 }

fn play(tone: Tone) {
  if @audio is none and window.supports("AudioContext") { @audio = AudioContext() }
  context = @audio else return
  start = context.current_time + tone.delay
  end = start + tone.seconds

  wave = OscillatorNode(context, type: :triangle)
  wave.frequency.set_value_at_time(tone.pitch, start)
  wave.frequency.exponential_ramp_to_value_at_time(tone.end_pitch, end)
  fade = GainNode(context)
  fade.gain.set_value_at_time(tone.volume, start)
  fade.gain.exponential_ramp_to_value_at_time(0.001, end)

  wave.connect(fade)
  fade.connect(context.destination)
  wave.start(start)
  wave.stop(end)
}
