// The peppers to choose from.
import ../game
import ../music/songbook { tune_for }
import ../pepper { Pepper }
import ../records { time_text }
import ./chili { Chili }

// On a phone, the peppers are a long way below the tongue.
fn choose(pepper: Pepper) {
  game.serve(pepper)
  Window.scroll("html", 0, 0)
}

pub view Pantry() {
  live chosen = game.round.pepper

  <nav class="panel pantry" aria-label="Peppers">
    for pepper in Pepper.all {
      best = game.bests.best_time(pepper).map(ticks => time_text(pepper, ticks))
      score = game.bests.best_score(pepper)
      encore_tip: Text = if score > 0 { ". Your best encore: {score}" } else { "" }

      <button
        class="plain"
        aria-label={pepper.title}
        aria-pressed={pepper == @chosen}
        data-tip={best.map(time => "Your quickest full chorus: {time}{encore_tip}")}
        on.click={if pepper != @chosen { choose(pepper) }}
      >
        <Chili pepper={pepper}/>
        <b>{pepper.title}</b>
        <small>"{tune_for(pepper).style} for {pepper.seats().size}"</small>
        if best is some(time) { <span class="best">{time}</span> }
        if score > 0 { <span class="best-encore">"Encore {score}"</span> }
      </button>
    }
  </nav>
}
