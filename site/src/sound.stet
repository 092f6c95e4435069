// The snap of a crack and the strike of a bell, made with Web Audio.
//
// A call that the browser throws at would panic, and so undo the move that made the sound. Each
// needs a `catch` of its own, and test/sound_faults.py finds any that has none.
import browser
import ./progress
import ./rules/dealer { Level }

// A browser allows sound only after a click or a key press, so this is made for the first one.
var audio: AudioContext? = none

// A bell's overtones aren't whole multiples of its note. Each is a ratio and a loudness.
const overtones = [(0.5, 0.05), (1.0, 0.12), (1.19, 0.04), (2.0, 0.05), (2.76, 0.02)]

// Enamel breaks in a quick run of high clicks.
pub fn snap() {
  context = ready_context() else return
  for click in 0..7 {
    delay = F64(click * 11 + Random.below(9)) / 1000.0
    play(context, F64(1400 + Random.below(4200)), 0.12 / F64(click + 1).sqrt(), delay, 0.035)
  }

  play(context, 170.0, 0.15, 0.0, 0.09)
}

table bell_pitch(level: Level) -> F64 {
  :pocket  => 1319.0
  :mantel  => 784.0
  :station => 523.0
  :tower   => 294.0
}

pub fn strike(times: Int, level: Level) {
  context = ready_context() else return
  pitch = bell_pitch(level)
  for stroke in 0..times {
    for (ratio, loudness) in overtones {
      play(context, pitch * ratio, loudness, 0.3 + 0.42 * F64(stroke), 2.2 / ratio.sqrt())
    }
  }
}

pub action toggle() {
  overlap if running

  progress.keep_muted(not progress.is_muted)

  // Closing the context also stops a bell that's still ringing.
  if @audio.take() is some(context) {
    await context.close() catch _ {}
  }
}

fn ready_context() -> AudioContext? {
  if progress.is_muted { return none }
  if @audio is none and window.supports("AudioContext") {
    @audio = AudioContext() catch _ { return none }
  }

  @audio
}

fn play(context: AudioContext, frequency: F64, loudness: F64, delay: F64, seconds: F64) {
  now = context.current_time catch _ { return }
  start = now + delay
  tone = OscillatorNode(context, frequency: frequency) catch _ { return }
  volume = GainNode(context) catch _ { return }
  gain = volume.gain catch _ { return }
  speakers = context.destination catch _ { return }
  gain.set_value_at_time(loudness, start) catch _ { return }
  gain.exponential_ramp_to_value_at_time(0.0001, start + seconds) catch _ { return }
  tone.start(start) catch _ { return }
  tone.stop(start + seconds) catch _ { return }

  // It's connected last, so that a tone which couldn't be stopped is never heard.
  tone.connect(volume) catch _ { return }
  volume.connect(speakers) catch _ { return }
}
