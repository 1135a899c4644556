// The page's sounds. Every ledge sounds the same, or a route could be remembered as a tune.
import browser
import json
import storage
import ./recovery/yielding_slot { yielding_slot }

live muted = storage.slot("muted", false)
live in_step = yielding_slot("muted", @muted, json.try_decode<Bool>)
pub live is_on = not @muted.value

var audio: AudioContext? = none

// Some browsers only let sound start during a click or a key press, so call this from one.
pub fn prepare() {
  if @is_on and @audio is none and window.supports("AudioContext") { @audio = AudioContext() }
}

pub fn toggle() {
  @in_step.set(@is_on)
  prepare()
}

pub fn hoofbeat() {
  play(from: 820.0, to: 420.0, seconds: 0.06)
  play(from: 640.0, to: 330.0, seconds: 0.07, delay: 0.07)
}

pub fn footstep() { play(from: 260.0, to: 130.0, seconds: 0.1) }

pub fn fall() { play(from: 620.0, to: 140.0, seconds: 0.6) }

pub fn yodel() {
  for i, pitch in [392.0, 659.3, 523.3, 784.0] {
    play(from: pitch, to: pitch, seconds: 0.3, delay: 0.12 * F64(i))
  }
}

// Plays a note that slides from one pitch to another as it fades.
fn play(from: F64, to: F64, seconds: F64, delay: F64 = 0.0) {
  if not @is_on { return }
  context = @audio else return
  start = context.current_time + delay

  tone = OscillatorNode(context, type: :triangle)
  tone.frequency.set_value_at_time(from, start)
  tone.frequency.exponential_ramp_to_value_at_time(to, start + seconds)
  volume = GainNode(context)
  volume.gain.set_value_at_time(0.18, start)
  volume.gain.exponential_ramp_to_value_at_time(0.001, start + seconds)

  tone.connect(volume)
  volume.connect(context.destination)
  tone.start(start)
  tone.stop(start + seconds)
}
