// What the game says as she goes. It teaches each trick at the moment when she could use it.
import ./rules/game { Game, News }

pub table Remark | is_tip: Bool | text: Str {
  welcome        | false        | "The gate shuts behind you. Follow the sparks to the lanterns."
  first_lantern  | false        | "You found a lantern. Two are still lost."
  second_lantern | false        | "You found another. Just one more."
  last_lantern   | false        | "That’s all three! The gate is unlocked."
  locked_gate    | false        | "The gate won’t open without all three lanterns."
  dead_end       | true         | "A dead end. Turn your back for a moment, and it may open."
  hedge_gone     | true         | "Wasn’t there a hedge there before?"
  hedge_grown    | true         | "That way used to be open. Walk backward to keep a path in sight."
  frost          | false        | "Frosted corn can’t move while the scarecrow watches it."
}

const seconds_to_read = 3.0

// A narrator says nothing twice, and holds back a tip until there's been time to read the last
// remark.
pub data Narrator { said: Set<Remark> = Set(), last_spoke: F64 = 0.0 }

pub fn Narrator.remark(edit self, state: Game, news: News) -> Remark? {
  is_reading = state.seconds - @last_spoke < seconds_to_read
  chosen =
    try fitting(state, news).first_where(it => not @said.has(it) and not (it.is_tip and is_reading))
  @said.add(chosen)
  @last_spoke = state.seconds
  chosen
}

// All that could be said after this frame.
fn fitting(state: Game, news: News) -> List<Remark> {
  Remark.all.filter(remark => fits(remark, state, news))
}

fn fits(remark: Remark, state: Game, news: News) -> Bool {
  (plan, here) = (state.field.maze.plan, state.field.player.at.cell())
  match remark {
    :welcome => true
    :first_lantern => state.lanterns_found() == 1
    :second_lantern => state.lanterns_found() == 2
    :last_lantern => state.lanterns_found() == 3
    :locked_gate => state.is_at_gate() and not state.is_won
    :dead_end => plan.is_dead_end(here) and here != plan.gate_cell()
    :hedge_gone => news.surprises.any(edge => not plan.is_hedge(edge))
    :hedge_grown => news.surprises.any(edge => plan.is_hedge(edge))
    :frost => not state.field.scarecrows.is_empty()
  }
}
