// The bells' loudspeaker. It's a port so that tests can hear what's rung.
import browser
import ../rules/bell_tone
import ../rules/notes { Note }

pub port Belfry {
  // A browser only allows sound to begin during a click or a key press, so call this from one.
  wake()

  // The delay counts from the time of a frame. With no frame, the bell rings at once.
  ring(bell: Note, frame_ms: F64?, delay_ms: F64)
}

// A reading of the audio clock can be this far out, since it only moves a buffer at a time.
const margin_ms = 25.0

data Speaker { context: AudioContext, tone: AudioBuffer, input: GainNode }

var speaker: Speaker? = none

// What turns a frame's time into the audio clock's. Keeping it from bell to bell keeps them even.
var offset_ms: F64? = none

pub data WebAudio {}

pub WebAudio is Belfry {
  fn wake(self) { start() }

  fn ring(self, bell: Note, frame_ms: F64?, delay_ms: F64) { play(bell, frame_ms, delay_ms) }
}

fn connect() -> Speaker {
  context = AudioContext()
  samples = bell_tone.samples()
  tone = AudioBuffer(length: samples.size, sample_rate: bell_tone.sample_rate)
  tone.copy_to_channel(Float32Array(samples), 0)

  // At speed, dozens of bells are dying away at once, and their sum would clip. One bell
  // that's struck again and again can add up in phase, which a soft knee would let through.
  input = GainNode(context, gain: 0.3)
  limiter = DynamicsCompressorNode(context, threshold: -14, knee: 6, ratio: 12)
  output = GainNode(context, gain: 0.5)
  input.connect(limiter)
  limiter.connect(output)
  output.connect(context.destination)
  Speaker { context, tone, input }
}

action start() {
  overlap if running

  @offset_ms = none
  if @speaker is none and window.supports("AudioContext") { @speaker = connect() }

  // If the browser refuses, the page goes on in silence, and tries again at the next press.
  if @speaker is some(made) {
    await made.context.resume() catch _ {}
  }
}

// While the browser holds the sound back, the audio clock stands still. Bells that were started
// then would all crash down at once, so a performance's are left out, and only the last press
// waits.
fn play(bell: Note, frame_ms: F64?, delay_ms: F64) {
  context = @speaker?.context else return
  frame = frame_ms else return strike_once_awake(bell)
  if context.state == :running {
    strike(bell, audio_time(frame, delay_ms, context.current_time * 1000.0))
  } else {
    @offset_ms = none
  }
}

action strike_once_awake(bell: Note) {
  restart if running

  context = @speaker?.context else return
  if context.state != :running {
    await context.resume() catch _ { return }
  }

  strike(bell, context.current_time * 1000.0)
}

fn strike(bell: Note, start_ms: F64) {
  Speaker { context, tone, input } = @speaker else return
  source =
    AudioBufferSourceNode(context, buffer: tone, playback_rate: bell_tone.playback_rate(bell))
  source.connect(input)
  source.start(start_ms / 1000.0)
}

// The two clocks drift, so the offset gives way if a bell would be in the past, or would trail far
// behind its hammer.
fn audio_time(frame_ms: F64, delay_ms: F64, now_ms: F64) -> F64 {
  reading = now_ms - frame_ms
  offset =
    (@offset_ms else (reading + margin_ms)).clamp(reading - delay_ms, reading + 2.0 * margin_ms)
  @offset_ms = offset
  frame_ms + offset + delay_ms
}
