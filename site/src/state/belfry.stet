// The bells' loudspeaker. It's a port so that tests can hear what's rung.
import browser
import ../rules/bell_tone
import ../rules/notes { Note }

pub port Belfry {
  // A browser only allows sound to begin during a click or a key press, so call this from one.
  wake()

  // The delay counts from the time of a frame. With no frame, the bell rings at once.
  ring(bell: Note, frame_ms: F64?, delay_ms: F64)

  // Silences every bell that has been rung so far, even one that's yet to sound.
  damp()
}

// A reading of the audio clock can be this far out, since it only moves a buffer at a time.
const margin_ms = 25.0

const input_gain = 0.3
const output_gain = 0.5

// Damped bells fade for this long, since a sudden edge is heard as a click.
const fade = 30ms
const fade_seconds = F64(fade.ms()) / 1000.0

// The limiter looks 6 ms ahead, so it holds a little less than this much sound.
const limiter_seconds = 0.008

data Speaker {
  context: AudioContext,
  tone: AudioBuffer,
  input: GainNode,
  limiter: DynamicsCompressorNode,
  output: GainNode,
}

var speaker: Speaker? = none

// What turns a frame's time into the audio clock's. Keeping it from bell to bell keeps them even.
var offset_ms: F64? = none

pub data WebAudio {}

pub WebAudio is Belfry {
  fn wake(self) { start() }

  fn ring(self, bell: Note, frame_ms: F64?, delay_ms: F64) { play(bell, frame_ms, delay_ms) }

  fn damp(self) { fade_out() }
}

fn connect() -> Speaker {
  context = AudioContext()
  samples = bell_tone.samples()
  tone = AudioBuffer(length: samples.size, sample_rate: bell_tone.sample_rate)
  tone.copy_to_channel(Float32Array(samples), 0)

  // At speed, dozens of bells are dying away at once, and their sum would clip. One bell
  // that's struck again and again can add up in phase, which a soft knee would let through.
  limiter = DynamicsCompressorNode(context, threshold: -14, knee: 6, ratio: 12)
  output = GainNode(context, gain: output_gain)
  limiter.connect(output)
  output.connect(context.destination)
  Speaker { context, tone, input: new_input(limiter), limiter, output }
}

fn new_input(limiter: DynamicsCompressorNode) -> GainNode {
  input = GainNode(limiter.context, gain: input_gain)
  input.connect(limiter)
  input
}

action start() {
  overlap if running

  @offset_ms = none
  if @speaker is none and window.supports("AudioContext") { @speaker = connect() }

  // If the browser refuses, the page goes on in silence, and tries again at the next press.
  if @speaker is some(made) {
    await made.context.resume() catch _ {}
  }
}

// While the browser holds the sound back, the audio clock stands still. Bells that were started
// then would all crash down at once, so a performance's are left out, and only the last press
// waits.
fn play(bell: Note, frame_ms: F64?, delay_ms: F64) {
  context = @speaker?.context else return
  frame = frame_ms else return strike_once_awake(bell)
  if context.state == :running {
    strike(bell, audio_time(frame, delay_ms, context.current_time * 1000.0))
  } else {
    @offset_ms = none
  }
}

action strike_once_awake(bell: Note) {
  restart if running

  context = @speaker?.context else return
  if context.state != :running {
    await context.resume() catch _ { return }
  }

  strike(bell, context.current_time * 1000.0)
}

fn strike(bell: Note, start_ms: F64) {
  Speaker { context, tone, input, .. } = @speaker else return
  source =
    AudioBufferSourceNode(context, buffer: tone, playback_rate: bell_tone.playback_rate(bell))
  source.connect(input)
  source.start(start_ms / 1000.0)
}

// The bells so far are left on an input that's turned down for good, and later ones get a new one.
// The limiter stays, since a new one would make its first bell too quiet.
action fade_out() {
  overlap if running

  strike_once_awake.stop()
  current = @speaker else return
  Speaker { context, input, limiter, output, .. } = current
  @speaker = Speaker { ..current, input: new_input(limiter) }
  input.gain.set_target_at_time(0, context.current_time, fade_seconds / 5.0)
  input.gain.set_value_at_time(0, context.current_time + fade_seconds)

  // If the browser is holding the sound back, the rest of the fade would be heard when it lets go.
  await sleep(fade + 10ms)
  if context.state != :running {
    input.gain.set_value_at_time(0, context.current_time)
    output.gain.set_value_at_time(0, context.current_time)
    output.gain.set_value_at_time(output_gain, context.current_time + limiter_seconds)
  }
}

// The two clocks drift, so the offset gives way if a bell would be in the past, or would trail far
// behind its hammer.
fn audio_time(frame_ms: F64, delay_ms: F64, now_ms: F64) -> F64 {
  reading = now_ms - frame_ms
  offset =
    (@offset_ms else (reading + margin_ms)).clamp(reading - delay_ms, reading + 2.0 * margin_ms)
  @offset_ms = offset
  frame_ms + offset + delay_ms
}
