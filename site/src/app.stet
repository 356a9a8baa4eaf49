import browser
import ./paint/easel { Easel }
import ./round { Round }

view Page() {
  <main class="game light">
    <div class="stage">
      <canvas role="img" aria-label="The tongue" on.mount={paint(element)}></canvas>
    </div>
  </main>
}

fn paint(canvas: HTMLCanvasElement) {
  pen = canvas.get_context("2d") else return
  var easel = Easel(pen, :jalapeno)
  easel.paint(Round(:jalapeno))
}
