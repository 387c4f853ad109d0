// What the game says as she goes. It teaches each trick at the moment when she could use it.
import ./rules/game { Game, News }

pub table Remark | text: Str {
  welcome        | "The gate shuts behind you. Follow the sparks to the lanterns."
  first_lantern  | "You found a lantern. Two are still lost."
  second_lantern | "You found another. Just one more."
  last_lantern   | "That’s all three! The gate is unlocked."
  locked_gate    | "The gate won’t open without all three lanterns."
  dead_end       | "A dead end. Turn your back for a moment, and it may open."
  hedge_gone     | "Wasn’t there a hedge there before?"
  hedge_grown    | "That way used to be open. Walk backward to keep a path in sight."
  frost          | "Frosted corn can’t move while the scarecrow watches it."
}

// All that could be said after this frame.
pub fn fitting(state: Game, news: News) -> List<Remark> {
  Remark.all.filter(remark => fits(remark, state, news))
}

fn fits(remark: Remark, state: Game, news: News) -> Bool {
  (plan, here) = (state.field.maze.plan, state.field.player.at.cell())
  match remark {
    :welcome => true
    :first_lantern => state.lanterns_found() == 1
    :second_lantern => state.lanterns_found() == 2
    :last_lantern => state.lanterns_found() == 3
    :locked_gate => state.is_at_gate() and not state.is_won
    :dead_end => plan.is_dead_end(here) and here != plan.gate_cell()
    :hedge_gone => news.surprises.any(edge => not plan.is_hedge(edge))
    :hedge_grown => news.surprises.any(edge => plan.is_hedge(edge))
    :frost => not state.field.scarecrows.is_empty()
  }
}
