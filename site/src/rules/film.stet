// A recording of a game, for the replay. Each frame is a state that the game was really in.
import ./field { Pose }
import ./game { Game }
import ./grid { Cell }
import ./maze { Shift }
import ./plan { Plan }

const seconds_between_frames = 0.04

// The frames between two shifts share one plan.
pub data Frame {
  seconds: F64,
  plan: Frozen<Plan>,
  player: Pose,
  scarecrows: List<Pose>,
  lost_lanterns: List<Cell>,
}

pub data Move { seconds: F64, shift: Shift }

pub type Film { pub readonly frames: List<Frame>, pub readonly moves: List<Move> = [] }
  claim not @frames.is_empty()

pub fn Film.new(state: Game) -> Film {
  Film { frames: [frame_of(state, Frozen.of(state.field.maze.plan))] }
}

fn frame_of(state: Game, take layout: Frozen<Plan>) -> Frame {
  Frame {
    seconds: state.seconds,
    plan: layout,
    player: state.field.player,
    scarecrows: state.field.scarecrows,
    lost_lanterns: state.lost_lanterns,
  }
}

// Call this after each `Game.advance`. A shift always gets a frame of its own, so the replay shows
// just where everyone was looking when it happened.
pub fn Film.record(edit self, state: Game, shift: Shift?) {
  if shift is some(made) {
    @moves.push(Move { seconds: state.seconds, shift: made })
    @frames.push(frame_of(state, Frozen.of(state.field.maze.plan)))
  } else if state.is_won or state.seconds - @length() >= seconds_between_frames {
    @frames.push(frame_of(state, @frames[@frames.size - 1].plan))
  }
}

pub fn Film.length(self) -> F64 { @frames[@frames.size - 1].seconds }

// The position of the frame that shows this time.
pub fn Film.index_at(self, seconds: F64) -> Int {
  claim 0 <= result < @frames.size

  max(@frames.partition_point(frame => frame.seconds <= seconds) - 1, 0)
}

// The moves that had been made by this time.
pub fn Film.moves_by(self, seconds: F64) -> [Move] {
  @moves[..@moves.partition_point(move => move.seconds <= seconds)]
}

// These two give the time of the nearest move in one direction, or else that end of the film.
pub fn Film.move_after(self, seconds: F64) -> F64 {
  @moves.first_where(move => move.seconds > seconds)?.seconds else @length()
}

pub fn Film.move_before(self, seconds: F64) -> F64 {
  @moves.last_where(move => move.seconds < seconds)?.seconds else 0.0
}
