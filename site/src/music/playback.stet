// Plays the game's sounds, unless the player has muted them.
import storage
import ../reading { Reading }
import ../round { Round }
import ./sound { Sound, Voice, sounds_at }
import ./speaker { Speaker }

live muted = storage.slot("muted", false)
pub live is_muted = @muted.value

pub fn toggle_mute() {
  @muted.set(not @is_muted)

  // This comes during a click, so it also gets the browser's leave to play.
  effect(:pulse)
}

pub fn effect(voice: Voice) {
  if not @is_muted { Speaker.play(Sound { voice }, none) }
}

// Plays the notes of the tick that the round has just reached.
pub fn band(round: Round, readings: [Reading]) {
  if @is_muted { return }

  tick = round.band.clock
  for sound in sounds_at(tick, round.pepper, readings) {
    Speaker.play(sound, F64(tick) * round.pepper.tick_seconds())
  }
}
