// The bells' loudspeaker. It's a port so that tests can hear what's rung.
import browser
import ../rules/bell_tone
import ../rules/notes { Note }

pub port Belfry {
  // A browser only allows sound to begin during a click or a key press, so call this from one.
  wake()
  ring(bell: Note, delay_ms: F64)
}

data Speaker { context: AudioContext, tone: AudioBuffer, input: GainNode }

var speaker: Speaker? = none

pub data WebAudio {}

pub WebAudio is Belfry {
  fn wake(self) { start() }

  fn ring(self, bell: Note, delay_ms: F64) { play(bell, delay_ms) }
}

fn connect() -> Speaker {
  context = AudioContext()
  samples = bell_tone.samples()
  tone = AudioBuffer(length: samples.size, sample_rate: bell_tone.sample_rate)
  tone.copy_to_channel(Float32Array(samples), 0)

  // At speed, dozens of bells are dying away at once, and their sum would clip. One bell
  // that's struck again and again can add up in phase, which a soft knee would let through.
  input = GainNode(context, gain: 0.3)
  limiter = DynamicsCompressorNode(context, threshold: -14, knee: 6, ratio: 12)
  output = GainNode(context, gain: 0.5)
  input.connect(limiter)
  limiter.connect(output)
  output.connect(context.destination)
  Speaker { context, tone, input }
}

action start() {
  overlap if running

  if @speaker is none and window.supports("AudioContext") { @speaker = connect() }

  // If the browser refuses, the page goes on in silence, and tries again at the next press.
  if @speaker is some(made) {
    await made.context.resume() catch _ {}
  }
}

fn play(bell: Note, delay_ms: F64) {
  Speaker { context, tone, input } = @speaker else return
  source =
    AudioBufferSourceNode(context, buffer: tone, playback_rate: bell_tone.playback_rate(bell))
  source.connect(input)
  source.start(context.current_time + delay_ms / 1000.0)
}
