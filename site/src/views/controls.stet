// The buttons beside the tongue.
import icons { Drawing, Icon }
import ../game
import ../hand
import ../music/playback

pub view Remedies() {
  <div class="remedies">
    <button class="panel water" disabled={not game.is_under_way} on.click={game.gulp_water()}>
      <Icon name={icons.glass_water}/>"Water"
    </button>
    <button
      class="panel"
      disabled={not game.is_under_way}
      aria-pressed={game.has_spoon}
      on.click={hand.toggle_spoon()}
    >
      <Icon name={icons.ice_cream_bowl}/>"Yogurt"
    </button>
  </div>
}

pub view Toolbar() {
  <div class="panel toolbar">
    <button
      class="primary"
      data-tip="Start over, and watch the bandleader"
      on.click={game.demonstrate()}
    >
      "Show me"
    </button>
    <Tool
      label={if game.is_paused { "Resume" } else { "Pause" }}
      icon={if game.is_paused { icons.play } else { icons.pause }}
      disabled={not game.round.is_bitten}
      on.click={game.toggle_pause()}
    />
    <Tool label="Start over" icon={icons.rotate_ccw} on.click={game.serve(game.round.pepper)}/>
    <Tool
      label={if playback.is_muted { "Unmute" } else { "Mute" }}
      icon={if playback.is_muted { icons.volume_x } else { icons.volume_2 }}
      on.click={playback.toggle_mute()}
    />
    <Tool label="How to play" icon={icons.circle_question_mark} on.click={game.show_help(true)}/>
  </div>
}

view Tool(label: Str, icon: Drawing, ...button) {
  <button class="ghost icon" aria-label={label} data-tip={label} ...><Icon name={icon}/></button>
}
