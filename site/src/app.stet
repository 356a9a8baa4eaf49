import ./advice { advice }
import ./game
import ./views/pantry { Pantry }
import ./views/roster { Roster }
import ./views/stage { Stage }

view Page() {
  <main class="game light">
    <div class="wing">
      <h1 class="panel">
        <small>"The "</small><span>"Chili "</span><span>"Alarm "</span><span>"Band"</span>
      </h1>
      <Pantry/>
    </div>
    <Stage/>
    <div class="wing">
      <Advice/>
      <Roster/>
    </div>
  </main>
}

view Advice() {
  <p class="panel advice" role="status">{advice(game.round, game.readings)}</p>
}
