// What the game says as she goes. It teaches each trick at the moment when she could use it.
import ./rules/game { Game, News }

// A refusal answers a press, at once and every time. The `Narrator` chooses among the others.
pub type Kind = alarm | event | tip | refusal

// The first that fits is said. The tips come last, so that no event that was held back cuts one
// off.
pub table Remark | kind: Kind | text: Str {
  welcome        | :event     | "The gate shuts behind you. Follow the sparks to the lanterns."
  first_waking   | :alarm     | "A Husk wakes in the northeast. Look at it, walk backward, and post a scarecrow facing it."
  second_waking  | :alarm     | "A second Husk wakes, in the northwest."
  last_waking    | :alarm     | "The last Husk wakes, in the southwest."
  first_lantern  | :event     | "You found a lantern. Two are still lost."
  second_lantern | :event     | "You found another. Just one more."
  last_lantern   | :event     | "That’s all three! The gate is unlocked."
  locked_gate    | :event     | "The gate won’t open without all three lanterns."
  frost          | :event     | "Frosted corn can’t move while the scarecrow watches it."
  back_away      | :tip       | "A Husk can’t move while you look at it. Walk backward to get away."
  post_a_guard   | :tip       | "Post a scarecrow facing a Husk, and you can turn your back."
  dead_end       | :tip       | "A dead end. Turn your back for a moment, and it may open."
  hedge_gone     | :tip       | "Wasn’t there a hedge there before?"
  hedge_grown    | :tip       | "That way used to be open. Walk backward to keep a path in sight."
  none_carried   | :refusal   | "Both scarecrows are posted. Walk up to one to take it back."
  none_in_reach  | :refusal   | "There’s no scarecrow within reach."
}

const seconds_to_read = 3.0

// Whether a remark may replace one that she hasn't had time to read.
table can_interrupt(next: Kind, last: Kind) -> Bool {
  :alarm | _              => true
  :event | :event or :tip => true
  _      | _              => false
}

// A narrator says nothing twice.
pub data Narrator { said: Set<Remark> = Set(), last_spoke: F64 = 0.0, last_kind: Kind = :event }

pub fn Narrator.remark(edit self, state: Game, news: News) -> Remark? {
  has_read = state.seconds - @last_spoke >= seconds_to_read
  chosen = try fitting(state, news)
    .first_where(it => not @said.has(it) and (has_read or can_interrupt(it.kind, @last_kind)))
  @said.add(chosen)
  @last_spoke = state.seconds
  @last_kind = chosen.kind
  chosen
}

// All that could be said after this frame.
fn fitting(state: Game, news: News) -> List<Remark> {
  Remark.all.filter(remark => fits(remark, state, news))
}

fn fits(remark: Remark, state: Game, news: News) -> Bool {
  (plan, here) = (state.field.maze.plan, state.field.player.at.cell())
  awake = state.haunt.husks.count(it => it.is_awake())
  match remark {
    :welcome => true
    :first_waking | :back_away | :post_a_guard => awake >= 1
    :second_waking => awake >= 2
    :last_waking => awake == 3
    :first_lantern => state.lanterns_found() == 1
    :second_lantern => state.lanterns_found() == 2
    :last_lantern => state.lanterns_found() == 3
    :locked_gate => state.is_at_gate() and not state.is_won
    :dead_end => plan.is_dead_end(here) and here != plan.gate_cell()
    :hedge_gone => news.surprises.any(edge => not plan.is_hedge(edge))
    :hedge_grown => news.surprises.any(edge => plan.is_hedge(edge))
    :frost => not state.field.scarecrows.is_empty()
    :none_carried | :none_in_reach => false
  }
}
