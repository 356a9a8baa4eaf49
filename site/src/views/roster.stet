// The list of the band, with how each member is doing.
import icons { Drawing, Icon }
import ../game
import ../player { Family }
import ../reading { Cue, Reading }

table icon(family: Family) -> Drawing {
  :bell    => icons.bell
  :drum    => icons.drum
  :whistle => icons.wind
}

table mark(cue: Cue) -> Drawing {
  :join     => icons.plus
  :play_on  => icons.check
  :stop     => icons.hand
  :stay_out => icons.ban
}

pub view Roster() {
  <section class="panel roster" aria-label="The band">
    <header>
      <h2>"The band"</h2>
      <p id="playing">"{game.round.band.ringing_count()} of {game.round.seats.size} playing"</p>
    </header>
    <ul>
      for reading in game.readings key reading.seat.player { <Member reading={reading}/> }
    </ul>
    <footer>
      <p id="sparks"><b>{game.round.spark_count().with_commas()}</b>" sparks"</p>
      <p id="needed">"{game.round.sparks_needed()} needed"</p>
    </footer>
  </section>
}

view Member(reading: Reading) {
  <li class="is-{reading.status().name}">
    <span class="emblem" class.touchy={reading.seat.is_touchy()}>
      <Icon name={icon(reading.seat.player.family)}/>
    </span>
    <b>{reading.seat.player.title}</b>
    <span class="caption">{reading.caption()}</span>
    <span class="gauge"><span style.width="{(reading.gauge() * 100.0).round()}%"></span></span>
    if reading.cue() is some(cue) {
      <span class="cue {cue.name}"><Icon name={mark(cue)}/>{cue.words}</span>
    }
  </li>
}
