// How an encore stands. It hangs on the upper lip, so it's in view with the whole tongue. A phone
// may have been scrolled down to Show me, so it scrolls back when it appears.
import browser
import ../encore { Encore, last_miss }

pub view Scoreboard(encore: Encore) {
  beats = encore.beats_left()

  <section
    class="panel scoreboard"
    aria-label="Encore so far"
    on.mount={element.scroll_into_view(block: :nearest)}
  >
    <p>"Call " <b>{encore.number()}</b></p>
    <p class="beats">
      <b>{beats}</b> if beats == 1 { " beat left" } else { " beats left" }
    </p>
    <p>"Score " <b>{encore.score}</b></p>
    <p>"Misses " <b>"{encore.misses}/{last_miss}"</b></p>
  </section>
}
