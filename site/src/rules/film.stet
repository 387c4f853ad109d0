// A recording of a game, for the replay. Each frame is a state that the game was really in.
import ./field { Pose }
import ./game { Game }
import ./grid { Cell }
import ./haunt { Haunt }
import ./maze { Shift, is_one_swap }
import ./plan { Plan }
import ./watchers { Watchers }

const seconds_between_frames = 0.04

// The frames between two shifts share one plan. `moves_made` counts the shifts so far.
pub data Frame {
  seconds: F64,
  plan: Frozen<Plan>,
  player: Pose,
  is_mirror_up: Bool,
  scarecrows: List<Pose>,
  lost_lanterns: List<Cell>,
  haunt: Haunt,
  moves_made: Size,
}

pub spec fn Frame.shows(self, state: Game) -> Bool {
  identical(@seconds, state.seconds)
    and identical(@plan.value, state.field.maze.plan)
    and identical(@player, state.field.player)
    and @is_mirror_up == state.field.is_mirror_up
    and identical(@scarecrows, state.field.scarecrows)
    and @lost_lanterns == state.lost_lanterns
    and identical(@haunt, state.haunt)
}

pub fn Frame.watchers(self) -> Watchers {
  Watchers {
    plan: @plan.value,
    player: @player,
    is_mirror_up: @is_mirror_up,
    scarecrows: @scarecrows,
  }
}

pub data Move { seconds: F64, shift: Shift }

pub type Film { pub readonly frames: List<Frame>, pub readonly moves: List<Move> = [] }
  claim not @frames.is_empty()
  // The moves are just the changes from each frame's maze to the next, in order.
  claim @frames[0].moves_made == 0 and @frames[@frames.size - 1].moves_made == @moves.size
  claim every frame in @frames { frame.moves_made <= @moves.size }
  claim every at in 1..@frames.size { follows(@frames[at - 1], @frames[at], @moves) }

// Either the maze is the same, or it differs by the next of the moves, which was made at that time.
spec fn follows(earlier: Frame, later: Frame, moves: [Move]) -> Bool {
  earlier.seconds <= later.seconds
    and if later.moves_made == earlier.moves_made {
      identical(later.plan.value, earlier.plan.value)
    } else {
      later.moves_made == earlier.moves_made + 1
        and moves.get(earlier.moves_made) is some(move)
        and identical(move.seconds, later.seconds)
        and is_one_swap(earlier.plan.value, later.plan.value, move.shift)
    }
}

pub fn Film.new(state: Game) -> Film {
  Film { frames: [frame_of(state, Frozen.of(state.field.maze.plan), 0)] }
}

fn frame_of(state: Game, take layout: Frozen<Plan>, moves_made: Size) -> Frame {
  Frame {
    seconds: state.seconds,
    plan: layout,
    player: state.field.player,
    is_mirror_up: state.field.is_mirror_up,
    scarecrows: state.field.scarecrows,
    lost_lanterns: state.lost_lanterns,
    haunt: state.haunt,
    moves_made,
  }
}

// Call this after each `Game.advance`. A shift or a Husk's step always gets a frame of its own, so
// the replay shows just where everyone was looking when it happened.
pub fn Film.record(edit self, state: Game, shift: Shift?) {
  proved require @length() <= state.seconds
  proved require match shift {
    some(made) => is_one_swap(@last_frame().plan.value, state.field.maze.plan, made)
    none => identical(@last_frame().plan.value, state.field.maze.plan)
  }

  if shift is some(made) {
    @moves.push(Move { seconds: state.seconds, shift: made })
    @frames.push(frame_of(state, Frozen.of(state.field.maze.plan), @moves.size))
  } else if state.is_over()
      or state.haunt.cells() != @last_frame().haunt.cells()
      or state.seconds - @length() >= seconds_between_frames {
    @add_frame(state)
  }
}

// Films a game whose maze hasn't changed since the last frame, however recent that was.
pub fn Film.add_frame(edit self, state: Game) {
  proved require @length() <= state.seconds
  proved require identical(@last_frame().plan.value, state.field.maze.plan)

  @frames.push(frame_of(state, @last_frame().plan, @moves.size))
}

pub fn Film.last_frame(self) -> read Frame { @frames[@frames.size - 1] }
pub fn Film.length(self) -> F64 { @last_frame().seconds }

// The position of the frame that shows this time. If two have the same time, it's the later one.
pub fn Film.index_at(self, seconds: F64) -> Int {
  claim 0 <= result < @frames.size
  claim result == 0 or @frames[result].seconds <= seconds
  claim if @frames.get(result + 1) is some(next) { not (next.seconds <= seconds) }
  claim if seconds >= @length() { result == @frames.size - 1 }

  max(@frames.partition_point(frame => frame.seconds <= seconds) - 1, 0)
}

// The moves that led to the frame that shows this time.
pub fn Film.moves_by(self, seconds: F64) -> [Move] {
  claim result.size == @frames[@index_at(seconds)].moves_made

  @moves[..@frames[@index_at(seconds)].moves_made]
}

// These two give the time of the nearest move in one direction, or else that end of the film.
pub fn Film.move_after(self, seconds: F64) -> F64 {
  @moves.first_where(move => move.seconds > seconds)?.seconds else @length()
}

pub fn Film.move_before(self, seconds: F64) -> F64 {
  @moves.last_where(move => move.seconds < seconds)?.seconds else 0.0
}
