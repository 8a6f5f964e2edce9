// The chorus as sound. Each moment of the round has a note as well as a color, so a team sings in
// unison, and the teams play a tune between them.
import browser
import ../rules/beat { call_ticks, period }
import ../rules/roster { Call }

// A pentatonic scale, in hertz, on which no two notes clash.
const notes = [146.8, 164.8, 196.0, 220.0, 261.6, 293.7, 329.6, 392.0]
const call_seconds = F64(call_ticks) / F64(beat.ticks_per_second)

// A croak is a train of pulses, and a decoy gives one plain beep.
const pulses_in_a_croak = 6

// A browser allows sound only after a click or a key press, so these are made at the first one.
var speakers: (AudioContext, DynamicsCompressorNode)? = none
pub var is_on = false

pub fn toggle() {
  if @speakers is none and window.supports("AudioContext") {
    context = AudioContext()

    // A large team would otherwise clip.
    limiter = DynamicsCompressorNode(context)
    limiter.connect(context.destination)
    @speakers = (context, limiter)
  }

  @is_on = not @is_on and @speakers is not none
}

// A larger frog is a little flat and a smaller one a little sharp, which thickens the unison.
fn pitch(call: Call) -> F64 {
  note = notes[beat.phase_of(call.start) * notes.size / period]
  if call.voice is :decoy(_) { note * 2.0 } else { note * (1.0 + F64(105 - call.power) * 0.0003) }
}

// `pan` runs from -1.0 on the left to 1.0 on the right.
pub fn play(call: Call, pan: F64) {
  if not @is_on { return }
  (context, limiter) = @speakers else return
  (start, frequency, is_decoy) = (context.current_time + 0.02, pitch(call), call.voice is :decoy(_))

  tone = OscillatorNode(context, type: if is_decoy { :square } else { :sawtooth })
  tone.frequency.set_value_at_time(frequency * (if is_decoy { 1.0 } else { 0.93 }), start)
  tone.frequency.linear_ramp_to_value_at_time(frequency, start + call_seconds * 0.4)
  throat = BiquadFilterNode(context, type: :bandpass, frequency: frequency * 3.0, q: 2.5)
  volume = GainNode(context, gain: 0)
  add_pulses(volume.gain, start, if is_decoy { 1 } else { pulses_in_a_croak })
  place = StereoPannerNode(context, pan: pan.clamp(-1.0, 1.0))

  tone.connect(throat)
  throat.connect(volume)
  volume.connect(place)
  place.connect(limiter)
  tone.start(start)
  tone.stop(start + call_seconds)
}

// Each pulse rises sharply and dies away, and those in the middle of the call are the loudest.
fn add_pulses(gain: AudioParam, start: F64, count: Int) {
  length = call_seconds / F64(count)
  gain.set_value_at_time(0, start)
  for k in 0..count {
    middle = (F64(k) + 0.5) / F64(count)
    gain.linear_ramp_to_value_at_time(
      middle * (1.0 - middle) * 0.5,
      start + F64(k) * length + 0.008,
    )
    gain.linear_ramp_to_value_at_time(0, start + F64(k + 1) * length)
  }
}
