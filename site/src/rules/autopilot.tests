// A player for tests. It knows only what the page's map would show, and presses whole keys.
import math { pi, tau }

import ./game { Game, Steering }
import ./grid { Edge }
import ./plan { Plan }
import ./vector { Vector }

pub fn steer(state: Game) -> Steering {
  player = state.field.player
  toward = (waypoint(state) else return Steering { turn: 1.0 }) - Vector.of_point(player.at)
  error = (toward.heading() - player.heading + pi).floor_mod(tau) - pi
  Steering {
    walk: if error.abs() < 0.6 { 1.0 } else { 0.0 },
    turn: if error.abs() > 0.2 { error.sign() } else { 0.0 },
  }
}

// Heads for the next lantern, and hopes that any hedge that it hasn't seen lately has gone.
fn waypoint(state: Game) -> Vector? {
  var hoped = Plan { width: state.field.maze.plan.width, hedges: Set<Edge>() }
  for edge, glimpse in state.memory.glimpses {
    if glimpse.is_hedge and glimpse.seen_at > state.seconds - 12.0 { hoped.hedges.add(edge) }
  }

  here = state.field.player.at.cell()
  goal = state.lost_lanterns.first() else hoped.gate_cell()
  if here == goal { return Vector.middle_of(goal) + Vector { y: 0.3 } }
  (_, next) = try hoped.step_nearer(hoped.distances(goal), here)
  Vector.middle_of(next)
}
