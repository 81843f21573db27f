// The telephone bell that rings when a call gets through, and the button that silences it.
import browser
import icons { Icon }
import storage
import ./keys { ignore_held_enter }

live is_silent = storage.slot("silent", false)

// A browser allows sound only after a click or a key press, so this is made for the first ring.
var audio: AudioContext? = none

const seconds_between_strikes = 0.055

// A hammer rattles between two gongs, as it does in an old telephone.
pub fn ring(strikes: Int) {
  if @is_silent.value or not window.supports("AudioContext") { return }
  if @audio is none { @audio = AudioContext() }
  context = @audio else return
  for count in 0..strikes {
    pitch = if count % 2 == 0 { 1175.0 } else { 1480.0 }
    strike(context, pitch, context.current_time + seconds_between_strikes * F64(count))
  }
}

fn strike(context: AudioContext, pitch: F64, start: F64) {
  tone = OscillatorNode(context, frequency: pitch, type: :triangle)
  volume = GainNode(context)
  volume.gain.set_value_at_time(0.035, start)
  volume.gain.exponential_ramp_to_value_at_time(0.0001, start + 0.7)
  tone.connect(volume)
  volume.connect(context.destination)
  tone.start(start)
  tone.stop(start + 0.7)
}

pub view BellSwitch() {
  live label = if @is_silent.value { "Turn the bell on" } else { "Turn the bell off" }

  <button
    class="ghost icon"
    aria-label={@label}
    data-tip={@label}
    on.click={@is_silent.set(not @is_silent.value)}
    on.keydown={ignore_held_enter(event)}
  >
    <Icon name={if @is_silent.value { icons.volume_x } else { icons.volume_2 }}/>
  </button>
}
