// Where sounds leave the page. It's a port so that a test can listen.
import browser
import ./sound { Sound }
import ./synth { Synth }
import ./timing { next_offset }

pub port Speaker {
  // `tune_time` is the seconds since the bite. Without it, the sound is played at once.
  play(sound: Sound, tune_time: F64?)
}

pub data BrowserSpeaker {}

data Rig { context: AudioContext, synth: Synth }

// A browser allows sound only after a click or a key press, so this is made for the first sound.
var rig: Rig? = none
var offset: F64? = none

pub BrowserSpeaker is Speaker {
  fn play(self, sound: Sound, tune_time: F64?) { play_aloud(sound, tune_time) }
}

fn play_aloud(sound: Sound, tune_time: F64?) {
  if @rig is none and window.supports("AudioContext") { @rig = new_rig() }
  Rig { context, synth } = @rig else return

  // Notes would pile up while the context's clock is stopped, and then all sound together.
  if context.state != :running {
    wake(context)
    if tune_time is not none { return }
  }

  if tune_time is some(time) {
    next = next_offset(@offset, time, context.current_time)
    @offset = next
    synth.play(sound, time + next)
  } else {
    synth.play(sound, context.current_time)
  }
}

fn new_rig() -> Rig {
  context = AudioContext()
  Rig { context, synth: Synth(context) }
}

// A request that isn't made during a click may never be answered, so the latest one replaces it.
action wake(context: AudioContext) {
  restart if running

  // The game can be played in silence, if the browser refuses.
  await context.resume() catch _ {}
}
