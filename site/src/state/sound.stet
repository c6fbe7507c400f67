// Each ambassador has a note, so a drawing plays its own small tune.
import browser
import ../rules/ambassador { Ambassador }
import ../rules/dispatch { Dispatch }

pub var is_on = false

// A browser allows sound only after a click, so this is made when the player turns it on.
var audio: AudioContext? = none

// These are from a pentatonic scale, so any of them sound well together.
table pitch_of(owner: Ambassador) -> F64 {
  :blorp  => 220.0
  :plumb  => 261.63
  :tock   => 293.66
  :krabb  => 329.63
  :oolu   => 392.0
  :vesper => 440.0
}

pub fn toggle() {
  @is_on = not @is_on
  if @audio is none and window.supports("AudioContext") { @audio = AudioContext() }
}

// Sounds whatever happens after one tick of the trial, up to and including another.
pub fn play_between(dispatch: Dispatch, from: Int, to: Int) {
  if not @is_on { return }
  for i, parcel in dispatch.level.parcels {
    flight = dispatch.flights[i] else continue
    pitch = pitch_of(parcel.owner)
    for knock in flight.knocks {
      if from < knock.tick <= to { ring(pitch, min(knock.speed / 50.0, 0.2), 0.18) }
    }

    if not (from < flight.last_tick() <= to) { continue }
    match flight.outcome {
      :delivered => chime(pitch)
      :broken => tinkle(pitch)
      :stranded | :late => ring(pitch / 2.0, 0.1, 0.4)
    }
  }
}

fn chime(pitch: F64) {
  ring(pitch * 2.0, 0.12, 0.6)
  ring(pitch * 3.0, 0.1, 0.9, delay: 0.11)
}

fn tinkle(pitch: F64) {
  for i, overtone in [7.3, 11.1, 5.7, 9.4, 12.9] {
    ring(pitch * overtone, 0.04, 0.16, delay: 0.03 * F64(i))
  }
}

fn ring(frequency: F64, loudness: F64, seconds: F64, delay: F64 = 0.0) {
  context = @audio else return
  start = context.current_time + delay
  tone = OscillatorNode(context, frequency: frequency, type: :triangle)
  volume = GainNode(context)
  volume.gain.set_value_at_time(loudness, start)
  volume.gain.exponential_ramp_to_value_at_time(0.001, start + seconds)
  tone.connect(volume)
  volume.connect(context.destination)
  tone.start(start)
  tone.stop(start + seconds)
}
