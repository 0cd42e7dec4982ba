// Plays samples through the browser. It's a port so that tests can listen in.
import browser
import ./placing { Placing }
import ./synth

pub port Speaker {
  // This fades out whatever was playing.
  play(samples: [F32], placing: Placing)
}

var audio: AudioContext? = none

// Once a source has ended, Chromium frees any node after it that the page doesn't hold, even if an
// echo is still on its way through.
type Sound { output: GainNode, paths: List<SoundPath> }
type SoundPath { delay: DelayNode, gain: GainNode, panner: StereoPannerNode }

var playing: Sound? = none

pub data WebSpeaker {}

pub WebSpeaker is Speaker {
  fn play(self, samples: [F32], placing: Placing) {
    // A browser allows sound only after a press, so the context is made for the first sound.
    if speaker.audio is none and window.supports("AudioContext") { speaker.audio = AudioContext() }
    context = speaker.audio else return
    if context.state != :running { wake(context) }
    if speaker.playing is some(earlier) {
      earlier.output.gain.set_target_at_time(0, context.current_time, 0.02)
    }

    buffer = AudioBuffer(length: samples.size, sample_rate: synth.sample_rate)
    buffer.copy_to_channel(samples, 0)
    source = AudioBufferSourceNode(context, buffer: buffer)
    output = GainNode(context, gain: placing.volume)
    paths = [
      add_path(source, output, 0.0, 1.0, placing.pan),
      add_path(source, output, 0.27, placing.echo, -placing.pan),
      add_path(source, output, 0.61, placing.echo * placing.echo, placing.pan),
    ]

    output.connect(context.destination)
    source.start()
    speaker.playing = Sound { output, paths }
  }
}

// A phone suspends a page's sound, as during a call, and doesn't start it again by itself.
action wake(context: AudioContext) {
  restart if running

  await context.resume() catch _ { return }
}

// Adds one of the ways by which a sound reaches the ear.
fn add_path(source: AudioNode, output: AudioNode, delay: F64, volume: F64, pan: F64) -> SoundPath {
  context = source.context
  path = SoundPath {
    delay: DelayNode(context, delay_time: delay),
    gain: GainNode(context, gain: volume),
    panner: StereoPannerNode(context, pan: pan),
  }

  source.connect(path.delay).connect(path.gain).connect(path.panner).connect(output)
  path
}
