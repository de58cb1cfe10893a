// Plays her sounds through the browser's Web Audio.
import browser
import ./sounds { Cue, Sound }

// A test listens here.
pub port Loudspeaker {
  emit(cue: Cue)
}

pub var is_on = true
var audio: AudioContext? = none
var buffers = Map<Sound, AudioBuffer>()

// A browser allows sound only after a click or a key press, so the page calls this at each one.
pub action wake() {
  overlap if running

  if @audio is none and window.supports("AudioContext") { @audio = AudioContext() }
  context = @audio else return

  // If the browser refuses, the next click asks again.
  if context.state != :running {
    await context.resume() catch _ { return }
  }
}

pub fn toggle() { @is_on = not @is_on }

pub fn play(cue: Cue) {
  claim Loudspeaker.emit.calls.size == (if old @is_on { 1 } else { 0 })
  claim before Loudspeaker.emit(sent) { identical(sent, cue) }

  if @is_on { Loudspeaker.emit(cue) }
}

pub data WebAudio {}

pub WebAudio is Loudspeaker {
  fn emit(self, cue: Cue) { start(cue) }
}

fn start(cue: Cue) {
  context = @audio else return
  if context.state != :running { return }

  source = AudioBufferSourceNode(context, buffer: buffer_of(cue.sound))
  volume = GainNode(context, gain: cue.loudness)
  source.connect(volume)
  volume.connect(context.destination)
  source.start(context.current_time + cue.delay)
}

fn buffer_of(sound: Sound) -> AudioBuffer {
  if @buffers.get(sound) is some(known) { return known }

  samples = sound.samples()
  buffer = AudioBuffer(length: samples.size, sample_rate: sounds.sample_rate)
  buffer.copy_to_channel(samples, 0)
  @buffers[sound] = buffer
  buffer
}
