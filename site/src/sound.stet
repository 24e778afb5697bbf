// Each knot plucks a note as it comes undone, so a carpet plays its pattern like a music box.
import browser
import storage
import ./rules/carpet { Motif, place_of }
import ./rules/landscape { Ending }

const root_hertz = 293.66

// One note for each column of the carpet, in semitones above the root. The scale is Hijaz.
const scale = [0, 1, 4, 5, 7]

table voice_of(motif: Motif) -> (Int, OscillatorType, F64) {
  :bird  => (12, :sine, 0.12)
  :arrow => (0, :sawtooth, 0.04)
  :ward  => (-5, :triangle, 0.16)
  :plain => (-12, :triangle, 0.07)
}

live muted = storage.slot("muted", false)
pub live is_muted = @muted.value

var audio: AudioContext? = none

// A browser allows sound only if it's started by a press, so call this from a handler.
pub fn wake() {
  if @audio is none and window.supports("AudioContext") { @audio = AudioContext() }
}

pub fn toggle() { @muted.set(not @is_muted) }

pub fn play_knot(motif: Motif, knot: Size) {
  (register, wave, loudness) = voice_of(motif)
  pluck(register + scale[place_of(knot).column], wave, loudness)
}

pub fn play_lantern() { play_phrase([24, 31], :sine) }

pub fn play_ending(ending: Ending) {
  if ending == :landed {
    play_phrase([0, 4, 7, 12, 16, 19, 24], :triangle)
  } else {
    play_phrase([-5, -8, -11, -12], :triangle)
  }
}

fn play_phrase(notes: [Int], wave: OscillatorType) {
  for beat, note in notes { pluck(note, wave, 0.1, delay: 0.1 * F64(beat), length: 1.0) }
}

fn pluck(
  semitones: Int,
  wave: OscillatorType,
  loudness: F64,
  delay: F64 = 0.0,
  length: F64 = 0.35,
) {
  if @is_muted { return }
  context = @audio else return
  start = context.current_time + delay
  tone = OscillatorNode(context, frequency: root_hertz * (F64(semitones) / 12.0).exp2(), type: wave)
  volume = GainNode(context, gain: 0.0)
  volume.gain.set_value_at_time(0, start)
  volume.gain.linear_ramp_to_value_at_time(loudness, start + 0.006)
  volume.gain.exponential_ramp_to_value_at_time(0.001, start + length)
  tone.connect(volume)
  volume.connect(context.destination)
  tone.start(start)
  tone.stop(start + length)
}
