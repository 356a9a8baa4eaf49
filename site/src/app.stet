import widgets/tooltips
import ./advice { advice }
import ./commands
import ./double_click
import ./focus
import ./game
import ./hand
import ./music/speaker { BrowserSpeaker, Speaker }
import ./round { Round }
import ./views/controls { Remedies, Toolbar }
import ./views/help { Help }
import ./views/pantry { Pantry }
import ./views/roster { Roster }
import ./views/stage { Stage }

with Speaker = BrowserSpeaker {}

// Nothing on the page spoons out yogurt but the end of a player's press on the tongue.
claim never uses Round.spoon_yogurt except [hand.finish_press]

view Page() {
  <main class="game light" on.keydown={commands.hear(event)} on.mount={listen_to_the_page()}>
    <div class="wing">
      <h1 class="panel">
        <small>"The "</small><span>"Chili "</span><span>"Alarm "</span><span>"Band"</span>
      </h1>
      <Pantry/>
      <Toolbar/>
    </div>
    <Stage/>
    <div class="wing">
      <Advice/>
      <Remedies/>
      <Roster/>
    </div>
    if game.is_help_open { <Help on.close={close_help()}/> }
    <tooltips.Tooltips/>
  </main>
}

fn listen_to_the_page() {
  focus.listen()
  double_click.listen()
}

fn close_help() {
  game.show_help(false)
  focus.give_keys_to_tongue()
}

view Advice() {
  live given = advice(game.round, has_spoon: game.has_spoon, has_leader: game.has_leader)

  <p class="panel advice" class.running-short={@given.is_warning} role="status">{@given.text}</p>
}
