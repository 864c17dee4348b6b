// The hum of a spinning top, and its knocks against the dish. It's off until someone asks for it.
import browser
import math { tau }

// A real top turns too slowly to be heard as a note, so the hum is this overtone of its spin.
const overtone = 7.0

// A knock of this many millimeters a second is as loud as they get.
const loudest_knock = 400.0

data Voice { context: AudioContext, hum: OscillatorNode, volume: GainNode }

pub var is_on = false
var voice: Voice? = none

// A browser allows sound only after a click or a key press, so the voice is made here.
pub fn toggle() {
  @is_on = not @is_on
  if @voice is none and window.supports("AudioContext") { @voice = new_voice() }
}

fn new_voice() -> Voice {
  context = AudioContext()
  (hum, volume) = (OscillatorNode(context, type: :triangle), GainNode(context, gain: 0.0))
  hum.connect(volume)
  volume.connect(context.destination)
  hum.start()
  Voice { context, hum, volume }
}

// Call this for each frame. The hum fades by itself if the calls stop, as they do in a hidden tab.
pub fn play(radians_per_second: F64, knock: F64) {
  if not @is_on { return }
  Voice { context, hum, volume } = @voice else return
  now = context.current_time
  hum.frequency.set_target_at_time(overtone * radians_per_second / tau, now, 0.05)
  volume.gain.cancel_scheduled_values(now)
  volume.gain.set_target_at_time(0.06 * min(radians_per_second / 200.0, 1.0), now, 0.05)
  volume.gain.set_target_at_time(0.0, now + 0.2, 0.05)
  if knock > 0.0 { click(context, min(knock / loudest_knock, 1.0)) }
}

fn click(context: AudioContext, strength: F64) {
  now = context.current_time
  tone = OscillatorNode(context, frequency: 1500.0 + 900.0 * strength, type: :triangle)
  volume = GainNode(context)
  volume.gain.set_value_at_time(0.25 * strength, now)
  volume.gain.exponential_ramp_to_value_at_time(0.001, now + 0.04)
  tone.connect(volume)
  volume.connect(context.destination)
  tone.start(now)
  tone.stop(now + 0.04)
}
