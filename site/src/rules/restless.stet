// How the corn chooses its next move. It only proposes one, and `Field.shift` has the last word.
import random { Rng }

import ./grid { Cell, Edge, Side }
import ./maze { Shift }
import ./memory { Memory }
import ./plan { Plan }

// The corn likes to meddle with what she's seen in the last few seconds, since she'll notice.
const fresh_seconds = 6.0
const dead_end_chance = 0.35
const fresh_hedge_chance = 0.2
const fresh_gap_chance = 0.4

// Opening a hedge makes a loop, and closing any other gap on that loop cuts nothing off. Returns
// none if every such pair is watched.
pub fn propose(plan: Plan, watched: Set<Edge>, memory: Memory, now: F64, edit rng: Rng) -> Shift? {
  since = now - fresh_seconds
  var hedges =
    grid.edges(plan.width).filter(edge => plan.hedges.has(edge) and not watched.has(edge))
  while not hedges.is_empty() {
    fresh = hedges.filter(edge => memory.has_seen_since(edge, since))
    dead_ends = fresh.filter(edge => is_dead_end(plan, edge))
    opened = maybe_pick(dead_ends, dead_end_chance, edit rng)
      else maybe_pick(fresh, fresh_hedge_chance, edit rng)
      else hedges[rng.below(hedges.size)]

    gaps = way_round(plan, opened).filter(edge => not watched.has(edge))
    fresh_gaps = gaps.filter(edge => memory.has_seen_since(edge, since))
    if (maybe_pick(fresh_gaps, fresh_gap_chance, edit rng) else rng.choice(gaps)) is some(closed) {
      return Shift { opened, closed }
    }

    hedges.retain(edge => edge != opened)
  }

  none
}

fn maybe_pick(edges: [Edge], chance: F64, edit rng: Rng) -> Edge? {
  if rng.chance(chance) { rng.choice(edges) } else { none }
}

// The cells on either side of an inner edge.
fn cells_beside(edge: Edge) -> (Cell, Cell) {
  (column, row) = (edge.start.column, edge.start.row)
  match edge.run {
    :east => (Cell { column, row: row - 1 }, Cell { column, row })
    :south => (Cell { column: column - 1, row }, Cell { column, row })
  }
}

fn is_dead_end(plan: Plan, hedge: Edge) -> Bool {
  (one, other) = cells_beside(hedge)
  plan.is_dead_end(one) or plan.is_dead_end(other)
}

// The gaps on the shortest walk from one side of a hedge to the other.
fn way_round(plan: Plan, hedge: Edge) -> List<Edge> {
  (from, to) = cells_beside(hedge)
  distances = plan.distances(to)
  var here = from, gaps = List<Edge>()
  while plan.step_nearer(distances, here) is some((side, next)) {
    gaps.push(here.edge(side))
    here = next
  }

  gaps
}
