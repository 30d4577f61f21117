// The game's few sounds, which are all made from plain tones.
import browser
import storage

live muting = storage.slot("cut-and-knead-muted", false)
pub live is_muted = @muting.value

// A browser allows sound only after a click or a key press, so this is made for the first tone.
var audio: AudioContext? = none

pub fn toggle() { @muting.set(not @is_muted) }

pub fn thud() {
  play(Tone { from: 150.0, to: 45.0, length: 0.22, volume: 0.5 })
}

pub fn plop() {
  play(Tone { from: 160.0, to: 380.0, length: 0.14, volume: 0.2 })
}

pub fn squish(count: Int) {
  pitch = 150.0 + 22.0 * F64(count)
  play(Tone { from: pitch * 1.6, to: pitch, length: 0.13, volume: 0.1 })
}

// There's a rising note for each star, and a miss sags.
pub fn chime(stars: Int) {
  if stars == 0 {
    play(Tone { from: 260.0, to: 190.0, length: 0.35, volume: 0.14 })
  }

  for i, pitch in [523.25, 659.25, 783.99][..stars] {
    play(Tone { from: pitch, to: pitch, length: 0.6, volume: 0.14, delay: 0.1 * F64(i) })
  }
}

// A tone slides between two pitches, in hertz, as it fades. Its times are in seconds.
data Tone { from: F64, to: F64, length: F64, volume: F64, delay: F64 = 0.0 }

fn play(tone: Tone) {
  if @is_muted { return }
  if @audio is none and window.supports("AudioContext") { @audio = AudioContext() }
  context = @audio else return
  start = context.current_time + tone.delay
  end = start + tone.length

  wave = OscillatorNode(context, type: :triangle)
  wave.frequency.set_value_at_time(tone.from, start)
  wave.frequency.exponential_ramp_to_value_at_time(tone.to, end)
  fade = GainNode(context, gain: 0.0)
  fade.gain.set_value_at_time(0.0, start)
  fade.gain.linear_ramp_to_value_at_time(tone.volume, start + 0.01)
  fade.gain.exponential_ramp_to_value_at_time(0.001, end)

  wave.connect(fade)
  fade.connect(context.destination)
  wave.start(start)
  wave.stop(end)
}
