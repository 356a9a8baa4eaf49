// The tongue itself, and whatever lies on top of it.
import browser
import ../game
import ../hand
import ../paint/easel { Easel }
import ../tongue { picture_height, picture_width }
import ./banner { Banner }
import ./chili { Chili }
import ./scoreboard { Scoreboard }

// A hidden tab gets no frames, so a long gap counts as a short one.
const longest_frame_seconds = 0.25

pub view Stage() {
  <div class="stage">
    <canvas
      id="tongue"
      role="application"
      aria-label="The tongue. Move with the arrow keys, and hold Space to drag sparks."
      tabindex="0"
      on.keydown={hand.key_down(event)}
      on.keyup={hand.key_up(event)}
      on.blur={hand.release_keys()}
      on.pointerdown={hand.press(event)}
      on.pointermove={hand.follow(event)}
      on.pointerup={hand.lift(event)}
      on.pointercancel={hand.cancel(event)}
      on.pointerleave={hand.leave()}
      on.mount={await animate(element)}
    ></canvas>
    if not game.round.is_bitten { <BiteButton/> }
    <div class="signs">
      if game.round.encore is some(encore) and not encore.is_over() {
        <Scoreboard encore={encore}/>
      }
      <Banner/>
    </div>
  </div>
}

view BiteButton() {
  place = game.round.pepper.bite_point()

  <button
    class="plain bite"
    style.left="{100.0 * place.x / picture_width}%"
    style.top="{100.0 * place.y / picture_height}%"
    on.click={game.bite()}
  >
    <Chili pepper={game.round.pepper}/>
    <span>"Take a bite"</span>
  </button>
}

fn animate(canvas: HTMLCanvasElement) {
  pen = canvas.get_context("2d") else return
  var easel = Easel(pen, game.round.pepper)
  var last_frame = await Window.next_frame()
  loop {
    easel.paint(game.round, game.progress, hand.cursor, game.is_paused)
    now = await Window.next_frame()
    seconds = min((now - last_frame) / 1000.0, longest_frame_seconds)
    hand.follow_arrows(seconds)
    game.advance(seconds)
    last_frame = now
  }
}
