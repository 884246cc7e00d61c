// The sounds of the shop: thuds, the hiss of moving grains, and a chime for each mended picture.
import browser
import shading { random }
import ../rules/shock { most_force }
import ../world { Happening, World }

// Each set has its own note of a pentatonic scale, in semitones.
const notes: [F64; 12] = [0, 2, 4, 7, 9, 12, 14, 16, 19, 21, 24, 26]

data Speaker { context: AudioContext, hiss: GainNode }

var speaker: Speaker? = none
var is_on = false

// A browser allows sound only after a click, so the speaker is made when it's first switched on.
pub fn switch(is_wanted: Bool) {
  @is_on = is_wanted
  if @speaker is not none or not window.supports("AudioContext") { return }
  context = AudioContext()
  @speaker = Speaker { context, hiss: start_hiss(context) }
}

fn start_hiss(context: AudioContext) -> GainNode {
  buffer = AudioBuffer(length: 48_000, sample_rate: 24_000)
  buffer.copy_to_channel(List.filled_by(buffer.length, k => (random(k) * 2 - 1).powi(5)), 0)
  source = AudioBufferSourceNode(context, buffer: buffer, loop_value: true)
  volume = GainNode(context, gain: 0)
  source.connect(volume)
  volume.connect(context.destination)
  source.start()
  volume
}

// Plays what has happened in the world's latest tick.
pub fn play(world: World) {
  if not @is_on { return }
  Speaker { context, hiss } = @speaker else return
  for happening in world.happenings { announce(context, happening) }

  // The hiss is always set to die away, since a hidden tab gets no more ticks to stop it.
  loudness = F64(world.tallies.sum(tally => tally.moving)).sqrt() * 0.0004
  hiss.gain.cancel_scheduled_values(context.current_time)
  hiss.gain.set_target_at_time(loudness, context.current_time, 0.04)
  hiss.gain.set_target_at_time(0, context.current_time + 0.2, 0.04)
}

fn announce(context: AudioContext, happening: Happening) {
  match happening {
    :blow(force) => {
      weight = F64(force) / most_force
      ring(context, 260 - weight * 140, 45, 0.12 + weight * 0.5, 0.15 + weight * 0.5)
      ring(context, 900, 300, 0.05, 0.12)
    }
    :mended(set) => {
      pitch = 330 * F64(2).pow(notes[set] / 12)
      ring(context, pitch, pitch, 1.8, 0.14)
      ring(context, pitch * 2, pitch * 2, 0.9, 0.04)
    }
  }
}

// One note, which slides between two pitches as it fades.
fn ring(context: AudioContext, from: F64, to: F64, seconds: F64, loudness: F64) {
  (start, end) = (context.current_time, context.current_time + seconds)
  (tone, volume) = (OscillatorNode(context, type: :triangle), GainNode(context))
  tone.frequency.set_value_at_time(from, start)
  tone.frequency.exponential_ramp_to_value_at_time(to, end)
  volume.gain.set_value_at_time(loudness, start)
  volume.gain.exponential_ramp_to_value_at_time(0.001, end)
  tone.connect(volume)
  volume.connect(context.destination)
  tone.start(start)
  tone.stop(end)
}
