// The sign that hangs over the lips when a round is paused or over. It leaves the whole tongue in
// view.
import ../encore { Ending }
import ../game
import ../records { time_text }

table headline(ending: Ending) -> Str {
  :three_misses    => "Encore over"
  :too_much_yogurt => "Too much yogurt"
}

pub view Banner() {
  live pepper = game.round.pepper

  if game.is_paused {
    <section class="panel banner">
      <h2>"Paused"</h2>
      <button class="primary" on.click={game.toggle_pause()}>"Carry on"</button>
    </section>
  } else if game.round.encore is some(encore) {
    if encore.stage is :over(ending) {
      <section class="panel banner" class.tight={ending == :three_misses} aria-label="Result">
        <hgroup>
          <h2>{headline(ending)}</h2>
          <p>"Score {encore.score}, best {game.bests.best_score(@pepper)}"</p>
        </hgroup>
        <EncoreButton words="Encore again"/>
        <button class="primary" on.click={game.serve(@pepper)}>"Try again"</button>
      </section>
    }
  } else if game.win is some(win) {
    <section class="panel banner tight chorus" aria-label="Result">
      <hgroup>
        <h2>"Full chorus!"</h2>
        <p>"{time_text(@pepper, win.ticks)}, with {win.sparks.with_commas()} sparks"</p>
      </hgroup>
      <EncoreButton words="Encore"/>
      if game.was_helped {
        <button class="primary" on.click={game.serve(@pepper)}>"Your turn"</button>
      } else if @pepper.hotter() is some(next) {
        <button class="primary" on.click={game.serve(next)}>"Next: {next.title}"</button>
      } else {
        <button class="primary" on.click={game.serve(@pepper)}>"Play it again"</button>
      }
    </section>
  } else if game.round.is_lost_to_yogurt() {
    <section class="panel banner" aria-label="Result">
      <hgroup>
        <h2>"Too much yogurt"</h2>
        <p>
          "The band needs {game.round.sparks_needed()} sparks, and has {game.round.spark_count()}."
        </p>
      </hgroup>
      <button class="primary" on.click={game.serve(@pepper)}>"Try again"</button>
    </section>
  }
}

view EncoreButton(words: Str) {
  if game.round.offers_encore() {
    <button class="encore" aria-keyshortcuts="E" on.click={game.start_encore()}>{words}</button>
  }
}
