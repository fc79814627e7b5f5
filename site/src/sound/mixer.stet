// Plays notes through the browser's audio, with an echo, and limits how loud their sum gets.
import browser
import ../music/notes { Note }
import ../music/recording { Stereo }
import ../music/synth { sample_rate }

// A few hundred notes cover any one brood, so more than this are left over from others.
const most_kept = 400

pub type Mixer {
  context: BaseAudioContext,
  // Notes go into the bus, and the bus into the room.
  bus: GainNode,
  room: GainNode,
  kept: Map<(Note, u64), AudioBuffer> = Map(),
}

pub fn Mixer.new(context: BaseAudioContext, destination: AudioNode) -> Mixer {
  room = GainNode(context)
  echo = ConvolverNode(context, buffer: buffer_of([synth.echo(1), synth.echo(2)]))
  echo_level = GainNode(context, gain: 0.3)
  limiter = DynamicsCompressorNode(context, threshold: -7, knee: 5, ratio: 10, attack: 0.002)
  output = GainNode(context, gain: 0.85)
  room.connect(limiter)
  room.connect(echo)
  echo.connect(echo_level)
  echo_level.connect(limiter)
  limiter.connect(output)
  output.connect(destination)
  Mixer { context, bus: bus_into(context, room), room }
}

fn bus_into(context: BaseAudioContext, room: GainNode) -> GainNode {
  bus = GainNode(context)
  bus.connect(room)
  bus
}

// The old bus fades with all the notes that are on it, and later ones go on a new bus.
pub fn Mixer.hush(edit self) {
  @bus.gain.set_target_at_time(0, @context.current_time, 0.03)
  @bus = bus_into(@context, @room)
}

// `time` is on the context's clock.
pub fn Mixer.play(edit self, note: Note, step_seconds: F64, time: F64) -> AudioBufferSourceNode {
  source = AudioBufferSourceNode(@context, buffer: @sound_of(note, step_seconds))
  panner = StereoPannerNode(@context, pan: note.pan())
  source.connect(panner)
  panner.connect(@bus)
  source.start(time)
  source
}

pub fn Mixer.play_mix(self, mix: Stereo) {
  source = AudioBufferSourceNode(@context, buffer: buffer_of([mix.left, mix.right]))
  source.connect(@bus)
  source.start(0)
}

// A note that hasn't been prepared is rendered on the spot.
pub fn Mixer.sound_of(edit self, note: Note, step_seconds: F64) -> AudioBuffer {
  if @kept.get(key_of(note, step_seconds)) is some(buffer) { return buffer }
  @keep(note, step_seconds, synth.render(note, step_seconds))
}

pub fn Mixer.has(self, note: Note, step_seconds: F64) -> Bool {
  @kept.has(key_of(note, step_seconds))
}

pub fn Mixer.keep(
  edit self,
  note: Note,
  step_seconds: F64,
  samples: List<F32>,
) -> ignorable AudioBuffer {
  if @kept.size >= most_kept { @kept = Map() }
  buffer = buffer_of([samples])
  @kept[key_of(note, step_seconds)] = buffer
  buffer
}

// Only a held note's sound depends on the tempo.
fn key_of(note: Note, step_seconds: F64) -> (Note, u64) {
  (note, if note is :tone(_, _, steps) and steps > 0 { step_seconds.bits() } else { 0 })
}

fn buffer_of(channels: [List<F32>]) -> AudioBuffer {
  buffer = AudioBuffer(
    length: channels[0].size,
    number_of_channels: channels.size,
    sample_rate: sample_rate,
  )
  for channel, samples in channels { buffer.copy_to_channel(samples, channel) }
  buffer
}
