// What an eye can see. Sight has no range, and only a hedge or a corner stops it.
import ./geometry { Point, Ray, Wedge, is_between }
import ./grid { Cell, Edge, Side }
import ./plan { Plan }

pub data Gaze { eye: Point, wedge: Wedge }

// The directions in which a side lies. It's open only if sight would leave the cell by that side.
fn span(eye: Point, cell: Cell, side: Side) -> Wedge {
  (left, right) = cell.ends(side)
  Wedge { left: eye.toward(left), right: eye.toward(right) }
}

spec fn leaves_by(eye: Point, ray: Ray, cell: Cell, side: Side) -> Bool {
  span(eye, cell, side).is_open() and is_between(ray, span(eye, cell, side))
}

// Whether a ray that has come as far as `cell` goes on to `edge`, through at most this many gaps.
spec fn meets(plan: Plan, eye: Point, ray: Ray, cell: Cell, edge: Edge, gaps: Int) -> Bool {
  any side: Side {
    leaves_by(eye, ray, cell, side)
      and (cell.edge(side) == edge
        or (gaps > 0
          and plan.through(cell, side) is some(next)
          and meets(plan, eye, ray, next, edge, gaps - 1)))
  }
}

// This is what it means to see any part of an edge: some ray of the gaze gets there.
pub spec fn can_see(plan: Plan, gaze: Gaze, edge: Edge) -> Bool {
  any ray: Ray {
    any gaps: Int {
      is_between(ray, gaze.wedge) and meets(plan, gaze.eye, ray, gaze.eye.cell(), edge, gaps)
    }
  }
}

// A part of a gaze that ends on one hedge.
pub data Beam { wedge: Wedge, hedge: Edge }

// `edges` has the gaps that are seen, as well as the hedges.
pub data Sight { eye: Point, edges: Set<Edge> = Set(), beams: List<Beam> = [] }

pub fn look(plan: Plan, gaze: Gaze) -> Sight {
  claim every edge: Edge {
    if can_see(plan, gaze, edge) { result.edges.has(edge) }
  }

  var sight = Sight { eye: gaze.eye }
  sight.spread(plan, gaze.eye.cell(), gaze.wedge)
  sight
}

// An edge is listed once for each gaze that sees it.
pub fn edges_in(plan: Plan, gazes: [Gaze]) -> List<Edge> {
  claim every gaze in gazes {
    every edge: Edge {
      if can_see(plan, gaze, edge) { result.has(edge) }
    }
  }

  gazes.flat_map(gaze => look(plan, gaze).edges.keys())
}

// Follows a wedge of sight across a cell, and on through each gap, which narrows it.
fn Sight.spread(edit self, plan: Plan, cell: Cell, wedge: Wedge) {
  claim @eye == old @eye and every edge in old @edges { @edges.has(edge) }
  claim every ray: Ray {
    every edge: Edge {
      every gaps: Int {
        if is_between(ray, wedge) and meets(plan, @eye, ray, cell, edge, gaps) { @edges.has(edge) }
      }
    }
  }

  @cross(plan, cell, :north, wedge)
  @cross(plan, cell, :east, wedge)
  @cross(plan, cell, :south, wedge)
  @cross(plan, cell, :west, wedge)
}

fn Sight.cross(edit self, plan: Plan, cell: Cell, side: Side, wedge: Wedge) {
  claim @eye == old @eye and every edge in old @edges { @edges.has(edge) }
  claim every ray: Ray {
    if is_between(ray, wedge) and leaves_by(@eye, ray, cell, side) { @edges.has(cell.edge(side)) }
  }

  claim if plan.through(cell, side) is some(next) {
    every ray: Ray {
      every edge: Edge {
        every gaps: Int {
          if is_between(ray, wedge)
              and leaves_by(@eye, ray, cell, side)
              and meets(plan, @eye, ray, next, edge, gaps) {
            @edges.has(edge)
          }
        }
      }
    }
  }

  opening = span(@eye, cell, side)
  if not opening.is_open() { return }
  narrowed = wedge.overlap(opening) else return
  @edges.add(cell.edge(side))
  if plan.through(cell, side) is some(next) {
    @spread(plan, next, narrowed)
  } else {
    @beams.push(Beam { wedge: narrowed, hedge: cell.edge(side) })
  }
}

// Changing only what's hidden can't uncover anything, or cover anything up.
pub proof fn hidden_changes_stay_hidden(before: Plan, after: Plan, gaze: Gaze) {
  require after.width == before.width
  require every edge: Edge {
    if can_see(before, gaze, edge) { after.is_hedge(edge) == before.is_hedge(edge) }
  }

  claim every edge: Edge { can_see(after, gaze, edge) == can_see(before, gaze, edge) }

  (eye, start) = (gaze.eye, gaze.eye.cell())
  prove every ray: Ray {
    every edge: Edge {
      every gaps: Int {
        if is_between(ray, gaze.wedge) {
          meets(after, eye, ray, start, edge, gaps) == meets(before, eye, ray, start, edge, gaps)
        }
      }
    }
  } by {
    ray_goes_the_same_way(before, after, eye, ray, start, gaps)
  }
}

proof fn ray_goes_the_same_way(
  before: Plan,
  after: Plan,
  eye: Point,
  ray: Ray,
  cell: Cell,
  gaps: Int,
) {
  require after.width == before.width
  require every edge: Edge {
    if meets(before, eye, ray, cell, edge, gaps) { after.is_hedge(edge) == before.is_hedge(edge) }
  }

  claim every edge: Edge {
    meets(after, eye, ray, cell, edge, gaps) == meets(before, eye, ray, cell, edge, gaps)
  }

  if gaps <= 0 { return }
  prove every side: Side {
    if leaves_by(eye, ray, cell, side) {
      meets(before, eye, ray, cell, cell.edge(side), gaps)
        and after.through(cell, side) == before.through(cell, side)
    }
  }

  prove every side: Side {
    every next: Cell {
      if leaves_by(eye, ray, cell, side) and before.through(cell, side) == next {
        every edge: Edge {
          meets(after, eye, ray, next, edge, gaps - 1)
            == meets(before, eye, ray, next, edge, gaps - 1)
        }
      }
    }
  } by {
    ray_goes_the_same_way(before, after, eye, ray, next, gaps - 1)
  }
}
