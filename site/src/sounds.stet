// Plays each ping's echoes as their arcs appear, and tolls the bell.
import browser
import icons { Icon }
import storage
import ./echoes { Echo, longest_range }
import ./scene { Material }

// A church bell's hum, prime, tierce, quint and nominal, as multiples of its note.
const bell_partials = [0.5, 1.0, 1.2, 1.5, 2.0]

live is_on = storage.slot("sound", true)

// A browser allows sound only after a click or a key press, so this is made for the first note.
var audio: AudioContext? = none

// Every tone goes to the speakers through this.
var output: GainNode? = none

// Tones are scheduled ahead, so they have to be cut off, whichever tab turned the sound off. The
// next one gets a new output, so that turning the sound back on doesn't bring them back.
task silence {
  run while not @is_on.value

  if @output.take() is some(cut_off) { cut_off.disconnect() }
}

pub view SoundSwitch() {
  <button class="ghost small" on.click={@is_on.set(not @is_on.value)}>
    if @is_on.value {
      <Icon name={icons.volume_2}/>"Sound on"
    } else {
      <Icon name={icons.volume_x}/>"Sound off"
    }
  </button>
}

pub fn ping(heard: [Echo], length: Duration) {
  play(1320.0, 0.12, 0.35, 0.0)
  for echo in heard {
    delay = F64(length.ms()) / 1000.0 * F64(echo.blip.range) / F64(longest_range)
    knock(echo.blip.voice, F64(echo.blip.loudness) / 1200.0, delay: delay)
  }
}

pub fn knock(material: Material, volume: F64, delay: F64 = 0.0) {
  match material {
    :mud => play(190.0, volume, 0.12, delay)
    :stone => play(990.0, volume / 2.0, 0.05, delay)
    :metal => play(660.0, volume, 1.1, delay)
  }
}

pub fn toll() {
  for stroke in 0..3 {
    for partial in bell_partials {
      play(330.0 * partial, 0.08, 4.0 / partial, 1.5 * F64(stroke))
    }
  }
}

// Plays a pure tone that dies away. Its length and its delay are in seconds.
fn play(frequency: F64, volume: F64, length: F64, delay: F64) {
  if not @is_on.value { return }
  if @audio is none and window.supports("AudioContext") { @audio = AudioContext() }
  context = @audio else return
  start = context.current_time + delay
  (tone, level) = (OscillatorNode(context, frequency: frequency), GainNode(context, gain: 0.0))
  level.gain.set_value_at_time(0.0, start)
  level.gain.linear_ramp_to_value_at_time(volume, start + 0.005)
  level.gain.exponential_ramp_to_value_at_time(0.0001, start + length)
  tone.connect(level)
  level.connect(open_output(context))
  tone.start(start)
  tone.stop(start + length)
}

fn open_output(context: AudioContext) -> GainNode {
  if @output is some(output) { return output }
  opened = GainNode(context)
  opened.connect(context.destination)
  @output = opened
  opened
}
