// The leaves that make up a Husk, in the order in which they're painted. Places are in hundredths
// of a cell from its feet, and y runs downward.
import ../rules/vector { Vector }
import ./brush { noise }
import ./dry_leaf { Leaf }

// The head and its `crest` are measured from `neck`, and turned by `tilt` radians. They're
// painted between the `body` and the `hands`.
pub data Posture { body: List<Leaf>, neck: Vector, tilt: F64, crest: List<Leaf>, hands: List<Leaf> }

pub const drooping = Posture {
  body: trunk()
    + limb(at(-7.5, -46.5), at(-11.0, -33.0), 2.0)
    + limb(at(-11.0, -33.0), at(-10.5, -20.0), 1.7)
    + limb(at(7.5, -46.5), at(10.5, -32.0), 2.0)
    + limb(at(10.5, -32.0), at(9.5, -18.5), 1.7),
  neck: at(-2.0, -38.5),
  tilt: 0.45,
  crest: [
    leaf(at(0.5, -15.0), at(9.0, -21.0), at(13.5, -7.0), 2.4, 0.55),
    leaf(at(0.5, -15.0), at(7.0, -14.0), at(10.5, -1.0), 2.6, 0.42),
    leaf(at(0.0, -15.5), at(-7.5, -14.0), at(-5.5, -0.5), 2.6, 0.36),
  ],
  hands: hand(at(-10.5, -20.0), 3.1, 0.17, 9.0) + hand(at(9.5, -18.5), 3.2, 0.17, 9.0),
}

// Its forearms come toward her, so they're short and thick, and its hands are large.
pub const reaching = Posture {
  body: trunk()
    + limb(at(-7.5, -46.5), at(-19.0, -35.0), 2.2)
    + tatters(at(-19.0, -35.0))
    + limb(at(7.5, -46.5), at(20.0, -41.0), 2.2)
    + tatters(at(20.0, -41.0)),
  neck: at(0.3, -47.0),
  tilt: -0.13,
  crest: both_sides([
    leaf(at(1.0, -4.0), at(9.0, -12.0), at(10.0, -1.5), 2.6, 0.42),
    leaf(at(1.0, -7.0), at(5.0, -17.0), at(10.5, -13.5), 2.4, 0.55),
    leaf(at(0.5, -8.0), at(2.0, -16.0), at(5.5, -19.5), 2.2, 0.48),
  ]),
  hands: limb(at(-19.0, -35.0), at(-14.5, -40.0), 3.2)
    + hand(at(-14.5, -40.0), -0.2, 0.46, 14.0)
    + limb(at(20.0, -41.0), at(13.5, -35.0), 3.4)
    + hand(at(13.5, -35.0), 3.3, 0.44, 16.0),
}

// The head is an ear of corn, whose wrapping has peeled back from a hollow face.
pub const hood = both_sides([
  leaf(at(0.4, 3.2), at(8.6, -6.0), at(0.6, -17.5), 2.6, 0.72),
  leaf(at(-0.3, -15.0), at(1.6, -10.5), at(5.4, -6.0), 2.8, 0.92),
  leaf(at(4.0, -6.2), at(2.6, -4.0), at(0.5, -4.2), 1.4, 0.66),
  leaf(at(3.7, -5.0), at(2.8, 1.0), at(0.0, 5.0), 1.6, 0.86),
]) + [leaf(at(0.0, -14.5), at(0.2, -10.0), at(0.0, -5.0), 2.2, 1.0)]

fn at(x: F64, y: F64) -> Vector { Vector { x, y } }

fn leaf(root: Vector, bend: Vector, tip: Vector, width: F64, tone: F64) -> Leaf {
  Leaf { root, bend, tip, width, tone }
}

// The left side is a little darker than the right, and not quite its mirror image.
fn both_sides(right: [Leaf]) -> List<Leaf> {
  var leaves = List<Leaf>()
  for seed, it in right {
    tip = at(-it.tip.x, it.tip.y + (noise(seed + 3) - 0.5) * 0.2 * (it.tip - it.root).length())
    leaves.push(
      leaf(at(-it.root.x, it.root.y), at(-it.bend.x, it.bend.y), tip, it.width, it.tone * 0.88)
    )
    leaves.push(it)
  }

  leaves
}

fn trunk() -> List<Leaf> {
  shroud = [
    leaf(at(6.0, -47.0), at(10.0, -36.0), at(7.5, -19.0), 3.6, 0.2),
    leaf(at(2.5, -48.0), at(3.5, -38.0), at(0.0, -27.0), 6.5, 0.07),
  ]
  roots = [-3.0, 1.0, 4.0, 6.5].map(
    reach => leaf(at(4.6, -5.0), at(4.6 + reach * 0.8, -3.5), at(4.6 + reach, 0.8), 1.1, 0.5)
  )
  leg = limb(at(3.2, -15.0), at(4.6, -3.0), 1.6) + limb(at(2.2, -29.0), at(3.2, -15.0), 2.0)
  hip = [
    leaf(at(1.0, -31.0), at(7.5, -28.0), at(7.2, -14.0), 2.4, 0.45),
    leaf(at(0.3, -30.5), at(1.8, -25.0), at(0.6, -17.0), 2.2, 0.56),
    leaf(at(0.6, -31.0), at(4.8, -28.0), at(4.6, -20.5), 2.5, 0.76),
  ]
  ribs = List.filled_by(5, rib => {
    (y, reach) = (-35.5 - F64(rib) * 2.3, 3.4 + F64(rib) * 0.85)
    leaf(at(0.2, y), at(reach, y - 1.6), at(reach, y + 3.0), 1.5, 0.64 + 0.06 * F64(rib))
  })

  shoulder = [
    leaf(at(5.0, -46.0), at(9.5, -48.0), at(11.5, -54.0), 2.0, 0.5),
    leaf(at(0.3, -46.0), at(9.0, -51.5), at(13.0, -42.5), 2.6, 0.8),
  ]
  belt = [-31.4, -30.3].map(y => leaf(at(-2.4, y), at(0.0, y + 1.0), at(3.0, y - 0.6), 1.1, 0.9))

  both_sides(shroud + roots + leg + hip)
    + limb(at(0.0, -37.0), at(0.0, -30.0), 1.5)
    + both_sides(ribs + shoulder)
    + belt
    + [leaf(at(0.0, -47.0), at(0.3, -41.0), at(0.0, -33.0), 1.7, 0.8)]
}

// Three leaves that twist round each other, and fray out past the joint at `to`.
fn limb(from: Vector, to: Vector, width: F64) -> List<Leaf> {
  run = to - from
  across = run.quarter_turn() * (width / run.length())
  [(0.0, 1.3, 0.42), (0.7, 1.24, 0.62), (-0.6, 1.16, 0.84)].map(
    ((twist, length, tone)) => leaf(
      from,
      from + run * 0.6 + across * twist,
      from + run * length - across * twist,
      width,
      tone,
    )
  )
}

fn tatters(elbow: Vector) -> List<Leaf> {
  [(-1.5, 9.0, 0.4), (1.2, 14.0, 0.55)].map(
    ((x, y, tone)) => leaf(elbow, elbow + at(x * 1.5, y * 0.4), elbow + at(x * 0.4, y), 1.6, tone)
  )
}

// Five hooked fingers, which fan out round a heading. `spread` is the angle between two of them.
fn hand(wrist: Vector, heading: F64, spread: F64, length: F64) -> List<Leaf> {
  [-2.0, 2.0, -1.0, 1.0, 0.0].flat_map(finger => {
    (angle, reach) = (heading + finger * spread, length * (1.0 - 0.06 * finger * finger))
    knuckle = wrist + Vector.along(angle) * (reach * 0.5)
    bend = wrist + Vector.along(angle) * (reach * 0.88)
    tip = wrist + Vector.along(heading + (finger * 0.62 + 0.2) * spread) * reach
    [
      leaf(wrist, knuckle, knuckle + (bend - knuckle) * 0.4, length * 0.12, 0.74),
      leaf(knuckle, bend, tip, length * 0.085, 1.0),
    ]
  })
}
