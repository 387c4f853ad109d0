// The game's sounds, which are all made on the spot from tones and noise.
import browser
import math { pi }
import storage

import ./rules/field { Pose }
import ./rules/grid { Cell, Edge }
import ./rules/vector { Vector }

// Every sound goes out by the `outlet`, so that they can all be cut off at once.
data Speaker { context: AudioContext, noise: AudioBuffer, outlet: GainNode }

// `pan` runs from -1 on her left to 1 on her right. The times are in seconds.
data Envelope { volume: F64, length: F64, delay: F64 = 0.0, attack: F64 = 0.01, pan: F64 = 0.0 }

// A sound that stopped any quicker would click.
const fade_seconds = 0.02

live mute_setting = storage.slot("muted", false, on.outside_change: cut_off_if_muted())
pub live is_muted = @mute_setting.value

var speaker: Speaker? = none

// A browser allows sound only after a click or a key press, so call this from one.
pub fn wake() {
  if @speaker is not none or not window.supports("AudioContext") { return }
  samples = 65_536
  noise = AudioBuffer(length: samples, sample_rate: 44_100)
  noise.copy_to_channel(Random.bytes(samples).map(byte => F32(byte) / 127.5 - 1.0), 0)
  context = AudioContext()
  @speaker = Speaker { context, noise, outlet: open_outlet(context) }
}

fn open_outlet(context: AudioContext) -> GainNode {
  outlet = GainNode(context)
  outlet.connect(context.destination)
  outlet
}

pub fn toggle() {
  @mute_setting.set(not @is_muted)
  cut_off_if_muted()
}

// The outlet closes for good on all that's playing or due, and later sounds get a new one.
fn cut_off_if_muted() {
  if @is_muted and edit @speaker is some(speaker) {
    now = speaker.context.current_time
    speaker.outlet.gain.set_value_at_time(1.0, now)
    speaker.outlet.gain.linear_ramp_to_value_at_time(0.0, now + fade_seconds)
    speaker.outlet = open_outlet(speaker.context)
  }
}

// She can hear which side a moving hedge is on, and roughly how near.
pub fn rustle(listener: Pose, edge: Edge) {
  (volume, pan) = heard_from(listener, Vector.of_edge(edge))
  for burst in 0..4 {
    delay = F64(burst) * 0.09 + F64(Random.below(60)) / 1000.0
    hiss(2_200.0 + F64(Random.below(2_600)), Envelope {
      volume: volume * 0.3,
      length: 0.45,
      delay,
      attack: 0.05,
      pan,
    })
  }
}

// A thud and a dry crunch. It carries farther than a rustle, so she hears it across the Farm.
pub fn footstep(listener: Pose, cell: Cell) {
  (nearness, pan) = heard_from(listener, Vector.middle_of(cell))
  volume = nearness.sqrt() * 0.5
  tone(130.0, Envelope { volume, length: 0.2, pan })
  for at, pitch in [900.0, 1_500.0] {
    hiss(pitch, Envelope { volume: volume * 1.5, length: 0.16, delay: F64(at) * 0.06, pan })
  }
}

// The higher tones are for small speakers, which can't play the lowest.
pub fn heartbeat() {
  for (delay, pitch, volume) in [(0.0, 58.0, 0.24), (0.17, 66.0, 0.17)] {
    for overtone in [1.0, 2.0, 4.0] {
      tone(pitch * overtone, Envelope { volume: volume / overtone, length: 0.2, delay })
    }
  }
}

// The volume and the pan of a sound that's made at this place.
fn heard_from(listener: Pose, place: Vector) -> (F64, F64) {
  offset = place - Vector.of_point(listener.at)
  sideways = offset.dot(Vector.along(listener.heading + pi / 2.0))
  (1.0 / (1.0 + offset.dot(offset)), sideways / max(offset.length(), 0.5))
}

// The chime climbs one note higher for each lantern, and higher still at the gate.
pub fn chime(progress: Int) {
  for at, pitch in [440.0, 523.25, 659.25, 783.99, 880.0, 1_318.5][..progress + 2] {
    tone(pitch, Envelope { volume: 0.16, length: 1.8, delay: F64(at) * 0.11 })
  }
}

pub fn plant() {
  tone(85.0, Envelope { volume: 0.5, length: 0.25 })
  for at, pitch in [2_637.0, 3_136.0, 3_951.0] {
    tone(pitch, Envelope { volume: 0.025, length: 0.9, delay: 0.1 + F64(at) * 0.07 })
  }
}

pub fn uproot() { hiss(700.0, Envelope { volume: 0.4, length: 0.3 }) }

// This goes on until its task is stopped.
pub fn play_the_night() {
  loop {
    if Random.below(3) == 0 { gust() } else { cricket() }
    await sleep(Duration.from_ms(600 + Random.below(1_200)))
  }
}

fn gust() {
  hiss(320.0, Envelope { volume: 0.12, length: 7.0, attack: 2.0, pan: anywhere() })
}

fn cricket() {
  pan = anywhere()
  for chirp in 0..3 {
    tone(4_300.0, Envelope { volume: 0.008, length: 0.06, delay: F64(chirp) * 0.07, pan })
  }
}

fn anywhere() -> F64 { F64(Random.below(201) - 100) / 100.0 }

fn tone(pitch: F64, envelope: Envelope) {
  if @speaker is some(speaker) and not @is_muted {
    source = OscillatorNode(speaker.context, frequency: pitch)
    play(speaker, source, source, envelope)
  }
}

fn hiss(pitch: F64, envelope: Envelope) {
  if @speaker is some(speaker) and not @is_muted {
    source = AudioBufferSourceNode(speaker.context, buffer: speaker.noise, loop_value: true)
    band = BiquadFilterNode(speaker.context, type: :bandpass, frequency: pitch)
    source.connect(band)
    play(speaker, source, band, envelope)
  }
}

fn play(speaker: Speaker, source: AudioScheduledSourceNode, output: AudioNode, envelope: Envelope) {
  context = speaker.context
  start = context.current_time + envelope.delay
  level = GainNode(context, gain: 0.0)
  level.gain.set_value_at_time(0.0, start)
  level.gain.linear_ramp_to_value_at_time(envelope.volume, start + envelope.attack)
  level.gain.exponential_ramp_to_value_at_time(envelope.volume / 200.0, start + envelope.length)
  panner = StereoPannerNode(context, pan: envelope.pan)
  output.connect(level)
  level.connect(panner)
  panner.connect(speaker.outlet)
  source.start(start)
  source.stop(start + envelope.length)
}
