// The rattle of the dice and the ring of the bell, which are made of plain tones.
import browser
import icons { Icon }
import storage

// A bell's overtones aren't whole multiples of its pitch, and the higher ones die sooner.
const bell_pitch = 784.0
const bell_overtones = [1.0, 2.01, 2.76, 4.07, 5.43]

live is_on = storage.slot("sound", true)

// A browser allows sound only after a click or a key press, so this is made when it's first needed.
var audio: AudioContext? = none

// The more dice are loose, the more clicks there are.
pub fn rattle(dice: Int) {
  for _ in 0..dice.ceil_div(9) {
    play(
      1400.0 + F64(Random.below(2200)),
      volume: 0.04,
      seconds: 0.025,
      delay: F64(Random.below(160)) / 1000.0,
    )
  }
}

pub fn ring() {
  for ratio in bell_overtones {
    play(bell_pitch * ratio, volume: 0.14 / ratio, seconds: 3.0 / ratio, delay: 0.0)
  }
}

fn play(frequency: F64, volume: F64, seconds: F64, delay: F64) {
  if not @is_on.value { return }
  if @audio is none and window.supports("AudioContext") { @audio = AudioContext() }
  context = @audio else return
  start = context.current_time + delay
  tone = OscillatorNode(context, frequency: frequency)
  fade = GainNode(context, gain: 0.0)
  fade.gain.set_value_at_time(volume, start)
  fade.gain.exponential_ramp_to_value_at_time(0.0005, start + seconds)
  tone.connect(fade)
  fade.connect(context.destination)
  tone.start(start)
  tone.stop(start + seconds)
}

pub view SoundButton() {
  <button
    class="ghost icon"
    aria-label={if @is_on.value { "Mute" } else { "Unmute" }}
    data-tip="Sound"
    on.click={@is_on.set(not @is_on.value)}
  >
    <Icon name={if @is_on.value { icons.volume_2 } else { icons.volume_x }}/>
  </button>
}
