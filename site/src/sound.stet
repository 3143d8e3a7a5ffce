// The game's sounds, which are all made on the spot from tones and noise.
import browser
import storage
import ./game { Event }
import ./plane { scatter }

live muting = storage.slot("is_muted", false)
pub live is_muted = @muting.value

pub fn toggle_mute() { @muting.set(not @is_muted) }

data Speaker { context: AudioContext, noise: AudioBuffer }

var speaker: Speaker? = none

// A browser allows sound only after a click or a key press, so call this from one.
pub fn wake() {
  if @speaker is not none or not window.supports("AudioContext") { return }
  context = AudioContext()
  noise = context.create_buffer(1, 22050, 22050)
  noise.copy_to_channel(List.filled_by(22050, i => F32(scatter(F64(i), 0.0) * 2.0 - 1.0)), 0)
  @speaker = Speaker { context, noise }
}

pub fn play(event: Event) {
  out = @speaker else return
  if @is_muted { return }
  match event {
    :leapt => out.hiss(500, 1800, 0.2, 0.12)
    :turned => out.tone(330, 440, 0.08, 0.08)
    :cracked(line) => out.crack(F64(line.size))
    :splashed(_) => {
      out.hiss(1800, 250, 0.7, 0.5)
      out.tone(320, 70, 0.25, 0.25)
    }
    :landed_ashore => out.hiss(420, 180, 0.14, 0.4)
    :picked_up(cub) => {
      // The smaller the cub, the higher it yips.
      pitch = 1150.0 - 90.0 * F64(cub.kilos)
      for delay in [0.0, 0.13] { out.tone(pitch, pitch * 1.5, 0.1, 0.1, delay: delay) }
    }
    :picked_up_fish => out.tone(520, 1040, 0.14, 0.12, delay: 0.15)
    :brought_home(_) => {
      for i, pitch in [523.25, 659.25, 783.99, 1046.5] {
        out.tone(pitch, pitch, 0.7, 0.12, delay: F64(i) * 0.1)
      }
    }
  }
}

// A few sharp snaps, over the falling ping of river ice. A longer crack pings lower.
fn Speaker.crack(self, length: F64) {
  for delay in [0.0, 0.035, 0.09] { @hiss(4200, 1500, 0.07, 0.5 - delay * 3.0, delay: delay) }
  @tone(2400, 1800.0 / (length + 5.0), 0.3, 0.07)
  @tone(130, 55, 0.18, 0.25)
}

// A note that slides from one frequency to another as it dies away.
fn Speaker.tone(self, from: F64, to: F64, seconds: F64, volume: F64, delay: F64 = 0.0) {
  start = @context.current_time + delay
  source = OscillatorNode(@context, type: :triangle)
  slide(source.frequency, from, to, start, seconds)
  source.connect(@fader(volume, start, seconds))
  source.start(start)
  source.stop(start + seconds)
}

// The same, for a band of noise.
fn Speaker.hiss(self, from: F64, to: F64, seconds: F64, volume: F64, delay: F64 = 0.0) {
  start = @context.current_time + delay
  source = AudioBufferSourceNode(@context, buffer: @noise)
  band = BiquadFilterNode(@context, type: :bandpass)
  slide(band.frequency, from, to, start, seconds)
  source.connect(band)
  band.connect(@fader(volume, start, seconds))
  source.start(start)
  source.stop(start + seconds)
}

fn Speaker.fader(self, volume: F64, start: F64, seconds: F64) -> GainNode {
  fader = GainNode(@context, gain: 0.0)
  slide(fader.gain, volume, 0.001, start, seconds)
  fader.connect(@context.destination)
  fader
}

fn slide(setting: AudioParam, from: F64, to: F64, start: F64, seconds: F64) {
  setting.set_value_at_time(from, start)
  setting.exponential_ramp_to_value_at_time(to, start + seconds)
}
