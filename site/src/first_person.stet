// The canvas that shows what she sees. Its frames drive the game.
import browser

import ./current
import ./paint/scene { Scene }
import ./paint/stalks
import ./paint/vignette
import ./poster
import ./session
import ./surface { Budget }
import ./words

fn animate(canvas: HTMLCanvasElement) {
  pen = canvas.get_context("2d", alpha: false) else return
  shapes = stalks.grow_shapes()
  avenue = poster.arrange()
  var budget = Budget {}
  var last_frame = await Window.next_frame()
  loop {
    size = surface.fit(pen, max_pixels: budget.pixels)
    if session.phase == :title {
      poster.scene_at(avenue, last_frame / 1000.0).draw(pen, size, shapes)
    } else if session.phase != :replay {
      Scene.of(current.outing.game).draw(pen, size, shapes)
      vignette.draw(pen, size, session.warning.redness)
    }

    now = await Window.next_frame()
    seconds = (now - last_frame) / 1000.0
    last_frame = now
    budget.note_frame(seconds)
    session.advance(seconds)
  }
}

pub view FirstPerson() {
  <canvas
    class="first-person"
    role="img"
    aria-label={
      if session.phase == :title {
        "A scarecrow in the corn at night"
      } else {
        words.surroundings(current.outing.game.field) + words.danger(current.outing.game)
      }
    }
    on.mount={await animate(element)}
  ></canvas>
}
