import browser

import ./paint/scene
import ./paint/stalks
import ./rules/game { Game }
import ./rules/vector { Vector }

var current = Game(7, 3)

fn animate(canvas: HTMLCanvasElement) {
  pen = canvas.get_context("2d") else return
  shapes = stalks.grow_shapes()
  loop {
    now = await Window.next_frame()
    scene.draw(pen, Vector { x: 1280.0, y: 800.0 }, shapes, @current.field, now / 1000.0)
  }
}

view Page() {
  <canvas
    width="1280"
    height="800"
    role="img"
    aria-label="The maze"
    on.mount={await animate(element)}
  ></canvas>
}
