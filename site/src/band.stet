// Plays the film's sounds, unless the reader has turned them off.
import browser
import storage
import ./film/score { Sound }

live muted = storage.slot("muted", false)
pub live is_muted = @muted.value

// A browser allows sound only after a click or a key press, so this is made for the first note.
var audio: AudioContext? = none

pub fn toggle() { @muted.set(not @is_muted) }

pub fn play(sound: Sound) {
  if @is_muted { return }
  if @audio is none and window.supports("AudioContext") { @audio = AudioContext() }
  context = @audio else return
  for i in 0..sound.times {
    slide(context, sound, context.current_time + F64(i) * sound.seconds)
  }
}

fn slide(context: AudioContext, sound: Sound, start: F64) {
  end = start + sound.seconds
  tone = OscillatorNode(context, type: if sound.voice == :soft { :triangle } else { :sawtooth })
  tone.frequency.set_value_at_time(sound.from, start)
  tone.frequency.exponential_ramp_to_value_at_time(sound.to, end)

  // It fades in and out, since a sudden edge would click.
  volume = GainNode(context)
  volume.gain.set_value_at_time(0, start)
  volume.gain.linear_ramp_to_value_at_time(
    if sound.voice == :soft { 0.18 } else { 0.05 },
    start + 0.015,
  )
  volume.gain.linear_ramp_to_value_at_time(0, end)
  tone.connect(volume)
  volume.connect(context.destination)
  tone.start(start)
  tone.stop(end)
}
