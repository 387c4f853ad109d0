// Her hand mirror, in its gilt frame. It's on the page only while it's up.
import browser

import ./current
import ./paint/scene { Scene }
import ./paint/stalks
import ./surface

// This waits for its frames after the first-person canvas, which plays them, so it's never behind.
fn animate(canvas: HTMLCanvasElement) {
  pen = canvas.get_context("2d", alpha: false) else return
  shapes = stalks.grow_shapes()
  loop {
    Scene.of(current.outing.game).draw_reflection(pen, surface.fit(pen), shapes)
    _ = await Window.next_frame()
  }
}

pub view LookingGlass() {
  <div class="looking-glass">
    <canvas role="img" aria-label="Behind you" on.mount={await animate(element)}></canvas>
    <Gilding/>
  </div>
}

// A beaded rim, with a spray of corn leaves at each corner.
view Gilding() {
  <svg viewBox="0 0 156 108" aria-hidden="true">
    <linearGradient id="gilt" x1="0" y1="0" x2="1" y2="1">
      <stop offset="0" stop-color="#ffe9a8"/>
      <stop offset=".3" stop-color="#c98f35"/>
      <stop offset=".55" stop-color="#f3d07c"/>
      <stop offset="1" stop-color="#96601f"/>
    </linearGradient>
    <rect class="rim" x="3.5" y="3.5" width="149" height="101" rx="22"/>
    <rect class="gilt" x="3.5" y="3.5" width="149" height="101" rx="22" stroke="url(#gilt)"/>
    <rect class="groove" x="3.5" y="3.5" width="149" height="101" rx="22"/>
    <rect class="beads" x="3.5" y="3.5" width="149" height="101" rx="22" pathLength="120"/>
    for corner, (x, y) in [(1, 1), (-1, 1), (1, -1), (-1, -1)] key corner {
      <g transform="translate(78 54) scale({x} {y}) translate(-78 -54)" fill="url(#gilt)">
        <path d="M9 9Q15 -3 34 3Q20 11 9 9ZM9 9Q-3 15 3 34Q11 20 9 9ZM10 10Q0 9 1 1Q9 0 10 10Z"/>
        <circle cx="9.5" cy="9.5" r="3.4"/>
      </g>
    }
  </svg>
}
