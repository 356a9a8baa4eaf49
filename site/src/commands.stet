// The keyboard's shortcuts.
import widgets/shortcuts { Command, Listener }
import ./focus
import ./game
import ./hand
import ./music/playback

pub type Action = water | yogurt | encore | pause | start_over | mute | help

pub const all: List<Command<Action>> = [
  Command { id: :water, label: "Water", keys: "w" },
  Command { id: :yogurt, label: "Yogurt", keys: "y" },
  Command { id: :encore, label: "Encore", keys: "e" },
  Command { id: :pause, label: "Pause", keys: "p" },
  Command { id: :start_over, label: "Start over", keys: "r" },
  Command { id: :mute, label: "Mute", keys: "m" },
  Command { id: :help, label: "Help", keys: "?" },
]

var listener = Listener()

pub fn hear(event: KeyEvent) {
  if event.repeat { return }

  chosen = @listener.press(event, all) else return
  match chosen {
    :water => if game.is_under_way { game.gulp_water() }
    :yogurt => if game.is_under_way { hand.toggle_spoon() }
    :encore => game.start_encore()
    :pause => game.toggle_pause()
    :start_over => game.serve(game.round.pepper)
    :mute => playback.toggle_mute()
    :help => game.show_help(true)
  }

  focus.give_keys_to_tongue()
}
