// The small map, which shows each hedge as she last saw it. Only what's being watched is certain.
import ../rules/game { Game }
import ../rules/grid
import ../rules/husk { time_to_forget }
import ../rules/vector { Vector }
import ../rules/watch { Watch }
import ./brush { Pen, disc }
import ./chart
import ./color { hex }
import ./husk_token
import ./stage { frost }

const seconds_to_fade = 25.0

pub fn draw(pen: Pen, size: Vector, state: Game) {
  (world, plan) = (state.field, state.field.maze.plan)
  chart.begin(pen, size, plan)
  chart.draw_gazes(pen, world.watchers())

  for edge in grid.edges(plan.width) {
    if not plan.is_inner(edge) {
      chart.draw_edge(pen, edge, 0.1, "#57526f")
    } else if edge.run == :east {
      disc(pen, Vector.of_corner(edge.start), 0.04, "#57526f")
    }
  }

  for edge, glimpse in state.memory.glimpses {
    freshness = 1.0 - (state.seconds - glimpse.seen_at) / seconds_to_fade
    if glimpse.is_hedge and freshness > 0.0 {
      chart.draw_edge(pen, edge, 0.13, hex(0xb9d05c).css(opacity: freshness))
    }
  }

  for edge in world.watchers().edges_seen_by(:scarecrows) {
    if plan.is_hedge(edge) { chart.draw_edge(pen, edge, 0.14, frost.css()) }
  }

  chart.draw_gate(pen, plan, state.lost_lanterns.is_empty())
  for cell in state.lost_lanterns { chart.draw_lantern(pen, cell) }
  if state.is_haunted() { draw_husks(pen, state) }
  for pose in world.scarecrows { chart.draw_scarecrow(pen, pose) }
  chart.draw_player(pen, world.player, 0.32)
}

fn draw_husks(pen: Pen, state: Game) {
  watch = Watch.by_everyone(state.field)
  for standing in state.haunt.husks {
    if watch.covers(standing.cell) {
      husk_token.draw(pen, standing.cell, husk_token.look_of(standing, watch))
    } else if standing.last_watched is some(last) {
      husk_token.draw_trace(
        pen,
        last.cell,
        1.0 - 0.5 * (state.seconds - last.seconds) / time_to_forget,
      )
    }
  }
}
