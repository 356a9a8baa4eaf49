// The water and the yogurt.
import icons { Icon }
import ../game
import ../hand

pub view Remedies() {
  <div class="remedies">
    <button class="panel water" disabled={not game.is_under_way} on.click={game.gulp_water()}>
      <Icon name={icons.glass_water}/>"Water"
    </button>
    <button
      class="panel"
      disabled={not game.is_under_way}
      aria-pressed={game.has_spoon}
      on.click={hand.toggle_spoon()}
    >
      <Icon name={icons.ice_cream_bowl}/>"Yogurt"
    </button>
  </div>
}
