// The peppers to choose from.
import ../game
import ../music/songbook { tune_for }
import ../pepper { Pepper }
import ../records { time_text }
import ./chili { Chili }

// On a phone, the peppers are a long way below the tongue.
fn choose(pepper: Pepper) {
  game.serve(pepper)
  Window.scroll("html", 0, 0)
}

pub view Pantry() {
  live chosen = game.round.pepper

  <nav class="panel pantry" aria-label="Peppers">
    for pepper in Pepper.all {
      <button
        class="plain"
        aria-label={pepper.title}
        aria-pressed={pepper == @chosen}
        on.click={if pepper != @chosen { choose(pepper) }}
      >
        <Chili pepper={pepper}/>
        <b>{pepper.title}</b>
        <small>"{tune_for(pepper).style} for {pepper.seats().size}"</small>
        if game.best_times.best(pepper) is some(ticks) {
          <span class="best" data-tip="Your quickest full chorus">{time_text(pepper, ticks)}</span>
        }
      </button>
    }
  </nav>
}
