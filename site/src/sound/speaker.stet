// The way out to the browser's audio. It's a port so that a test can listen in.
import browser
import ./synth
import ../acting/show { Note, Sound }

pub port Speaker {
  // A browser keeps a page silent until this has been called during a click or a key press.
  wake()

  // Plays a note so that it's heard at its time, on the page's clock, or else as soon as it can.
  play(note: Note)

  // Calls off the notes that have been asked for.
  hush()
}

pub data WebAudio {}

var audio: Rig? = none

// Notes go through `bus`, which is replaced to call them off. `offset` is how far the audio clock
// is ahead of the page's, in seconds.
data Rig {
  context: AudioContext,
  output: AudioNode,
  bus: GainNode,
  buffers: Map<Sound, AudioBuffer> = Map(),
  offset: F64 = 0.0,
}

pub WebAudio is Speaker {
  fn wake(self) {
    if speaker.audio is none and window.supports("AudioContext") { speaker.audio = Rig() }
    if speaker.audio is some(rig) and rig.context.state != :running { resume(rig.context) }
  }

  fn play(self, note: Note) {
    if edit speaker.audio is some(rig) { rig.play(note) }
  }

  fn hush(self) {
    if edit speaker.audio is some(rig) {
      // A quick fade, since cutting off a note that's ringing would click.
      rig.bus.gain.set_target_at_time(0.0, rig.context.current_time, 0.015)
      rig.bus = bus_to(rig.context, rig.output)
    }
  }
}

action resume(context: AudioContext) {
  overlap if running

  // If it's refused, the next press asks again.
  await context.resume() catch _ {}
}

fn Rig.new() -> Rig {
  context = AudioContext(latency_hint: :interactive)

  // This keeps two gorillas and a marimba from clipping when they strike together.
  output =
    DynamicsCompressorNode(context, threshold: -6, knee: 6, ratio: 12, attack: 0.001, release: 0.1)
  output.connect(context.destination)
  Rig { context, output, bus: bus_to(context, output) }
}

fn bus_to(context: AudioContext, output: AudioNode) -> GainNode {
  bus = GainNode(context, gain: 0.8)
  bus.connect(output)
  bus
}

// Each sound is made when it's first wanted, since making them all would hold up the first phrase.
fn Rig.buffer_of(edit self, sound: Sound) -> AudioBuffer {
  if @buffers.get(sound) is some(made) { return made }
  wave = synth.samples(sound)
  buffer = AudioBuffer(length: wave.size, sample_rate: synth.sample_rate)
  buffer.copy_to_channel(Float32Array(wave), 0)
  @buffers[sound] = buffer
  buffer
}

fn Rig.play(edit self, note: Note) {
  buffer = @buffer_of(note.sound)

  // The audio clock moves in steps, so following it closely would make the beat uneven.
  now = @context.current_time
  measured = now - window.performance.now() / 1000.0 - @latency()
  if (measured - @offset).abs() > 0.04 { @offset = measured }

  source = AudioBufferSourceNode(@context, buffer: buffer, playback_rate: note.pitch)
  volume = GainNode(@context, gain: note.volume)
  source.connect(volume)
  volume.connect(@bus)
  source.start(max(now, F64(note.at) / 1000.0 + @offset))
}

// How long a sound takes to reach the ear, which is a lot for wireless headphones.
fn Rig.latency(self) -> F64 {
  if @context.supports("outputLatency") { @context.output_latency } else { 0.0 }
}
