// The tongue itself, and whatever lies on top of it.
import browser
import ../game
import ../hand
import ../paint/easel { Easel }
import ../tongue { picture_height, picture_width }
import ./banner { Banner }
import ./chili { Chili }

pub view Stage() {
  <div class="stage">
    <canvas
      id="tongue"
      role="img"
      aria-label="The tongue"
      on.pointerdown={hand.press(event)}
      on.pointermove={hand.follow(event)}
      on.pointerup={hand.lift(event)}
      on.pointercancel={hand.cancel(event)}
      on.pointerleave={hand.leave()}
      on.mount={await animate(element)}
    ></canvas>
    if not game.round.is_bitten { <BiteButton/> }
    <Banner/>
  </div>
}

view BiteButton() {
  place = game.round.pepper.bite_point()

  <button
    class="plain bite"
    style.left="{100.0 * place.x / picture_width}%"
    style.top="{100.0 * place.y / picture_height}%"
    on.click={game.bite()}
  >
    <Chili pepper={game.round.pepper}/>
    <span>"Take a bite"</span>
  </button>
}

fn animate(canvas: HTMLCanvasElement) {
  pen = canvas.get_context("2d") else return
  var easel = Easel(pen, game.round.pepper)
  var last_frame = await Window.next_frame()
  loop {
    easel.paint(game.round, game.progress, hand.cursor)
    now = await Window.next_frame()
    game.advance((now - last_frame) / 1000.0)
    last_frame = now
  }
}
