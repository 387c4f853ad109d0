// A Husk in the first-person picture. None of it depends on the time, since she never sees one
// move.
import browser

import ../rules/husk { Husk }
import ../rules/vector { Vector }
import ./brush { Pen, glow, polygon }
import ./color { hex }
import ./cutout
import ./dry_leaf { Leaf, Tints }
import ./husk_body { Posture }
import ./stage { Stage, ember }

const dry = Tints { dark: hex(0x120a0c), middle: hex(0xa88a54), pale: hex(0xf0e6c4) }
const frosted = Tints { dark: hex(0x081430), middle: hex(0x90c4f0), pale: hex(0xe4f8ff) * 1.3 }

const hollow = "M0 3.5 Q8 -5 0 -15 Q-8 -5 0 3.5Z"

const shut_eyes =
  "M.8 -6.4 Q2 -5.9 3 -7 Q2 -5.2 .8 -6.4Z M-.8 -6.4 Q-2 -5.9 -3 -7 Q-2 -5.2 -.8 -6.4Z"

const open_eyes = "M.7 -6 L3.2 -7.9 Q3 -5.2 .7 -6Z M-.7 -6 L-3.2 -7.9 Q-3 -5.2 -.7 -6Z"
const pupils = "M1.4 -6.2 L2.6 -7 Q2.5 -5.9 1.4 -6.2Z M-1.4 -6.2 L-2.6 -7 Q-2.5 -5.9 -1.4 -6.2Z"

const teeth =
  "M-2.3 -3.6 l.5 2.2 l.4 -2 l.5 1.3 l.4 -1.3 l.5 1.7 l.5 -1.7 l.4 1.2 l.5 -1.2 l.4 2.2 l.5 -2.4Z"
    + "M-1.4 1.4 l.3 -1.7 l.5 1.6 l.5 -1.1 l.5 1.1 l.6 -1.9 l.4 2 L0 3Z"

pub fn draw(stage: Stage, place: Vector, standing: Husk, is_frosted: Bool) {
  pen = stage.pen
  posture = if standing.is_reaching { husk_body.reaching } else { husk_body.drooping }
  tints = tints_at(stage, place, is_frosted)
  detail = min(2.5 - stage.camera.depth(place), 1.0)
  cutout.stand(stage, place, () => {
    pen.line_join = :round
    glow(pen, Vector {}, 22.0, tints.dark, 0.9, squash: 0.16)
    for leaf in posture.body { leaf.draw(pen, tints, detail) }
    if is_frosted { draw_icicles(pen, posture.body, tints) }
    draw_head(pen, posture, tints, detail, standing.is_awake())
    for leaf in posture.hands { leaf.draw(pen, tints, detail) }
    if is_frosted { draw_icicles(pen, posture.hands, tints) }
  })
}

// Frost takes little of the lamplight, which would turn it from blue to a flat white.
fn tints_at(stage: Stage, place: Vector, is_frosted: Bool) -> Tints {
  (base, light) = if is_frosted {
    (frosted, Stage { ..stage, lamps: [], own_light: 0.6 })
  } else {
    (dry, copy stage)
  }

  Tints {
    dark: light.shade(base.dark, place),
    middle: light.shade(base.middle, place),
    pale: light.shade(base.pale, place),
  }
}

fn draw_head(pen: Pen, posture: Posture, tints: Tints, detail: F64, is_awake: Bool) {
  pen.save()
  pen.translate(posture.neck.x, posture.neck.y)
  pen.rotate(posture.tilt)
  glow(pen, Vector { y: -3.0 }, 9.0, tints.dark, 1.0, squash: 1.4)
  for leaf in posture.crest { leaf.draw(pen, tints, detail) }
  fill(pen, hollow, tints.css(0.0))
  fill(pen, teeth, tints.css(0.7))
  for leaf in husk_body.hood { leaf.draw(pen, tints, detail) }
  if is_awake {
    for x in [-2.1, 2.1] { glow(pen, Vector { x, y: -6.5 }, 6.0, ember, 0.7) }
    fill(pen, open_eyes, ember.css())
    fill(pen, pupils, "#fff0b0")
  } else {
    fill(pen, shut_eyes, tints.css(0.5))
  }

  pen.restore()
}

// One hangs from the middle of each leaf that's more level than upright.
fn draw_icicles(pen: Pen, leaves: [Leaf], tints: Tints) {
  for seed, leaf in leaves {
    run = leaf.tip - leaf.root
    if run.x.abs() < run.y.abs() or leaf.root.y > -20.0 { continue }
    top = (leaf.root + leaf.bend * 2.0 + leaf.tip) / 4.0
    point = top + Vector { y: 2.0 + 3.5 * brush.noise(seed) }
    polygon(
      pen,
      [top - Vector { x: 0.4 }, point, top + Vector { x: 0.4 }],
      tints.css(1.0, opacity: 0.85),
    )
  }
}

fn fill(pen: Pen, path: Str, style: Str) {
  pen.fill_style = style
  pen.fill(Path2D(path))
}
