// One walk through the maze, from the gate to the three lanterns and back.
import math { pi }
import random { Rng }

import ./field {
  Field, can_pick_one_up, is_clear_of_everyone, is_one_picked_up, is_one_posted, looks_the_same,
}
import ./geometry { Point, center }
import ./grid { Cell, Edge, Width }
import ./haunt { Haunt, is_fair_hunt }
import ./maze { Shift, is_one_swap }
import ./memory { Memory }
import ./mirror { Mirror }
import ./plan { can_walk }
import ./planting
import ./restless
import ./vector { Vector }
import ./walking

pub const lantern_count = 3

// A slower frame counts as this long, so that she doesn't leap ahead after a stall.
pub const longest_frame = 0.1

// Distances are in cells, angles in radians and times in seconds.
const forward_speed = 1.6
const backward_speed = 1.25
const turning_speed = 2.4
const about_face_speed = 7.0
const easing_time = 0.09
const time_between_shifts = 1.0
const lantern_reach = 0.5
const gate_reach = 0.45

// Both run from -1 to 1, where 1 is full speed ahead or to the right.
pub data Steering { walk: F64 = 0.0, turn: F64 = 0.0 }
pub Steering is vector

// What happened in one frame. `surprises` are the edges that she's just found to have changed, and
// `footsteps` are the cells that Husks have stepped into.
pub data News {
  shift: Shift? = none,
  found_lantern: Bool = false,
  surprises: List<Edge> = [],
  footsteps: List<Cell> = [],
}

// `mirror` keeps the time at which she raised it. The rules of sight have no clock, and go by
// `field.is_mirror_up`, which each press and frame sets from it. Two claims below tie them
// together.
pub type Game {
  pub readonly field: Field,
  pub readonly lost_lanterns: List<Cell>,
  pub readonly haunt: Haunt = Haunt.empty(),
  pub readonly is_won: Bool = false,
  pub readonly memory: Memory = Memory {},
  pub readonly mirror: Mirror = Mirror {},
  pub readonly seconds: F64 = 0.0,
  pub readonly noticed: Int = 0,
  motion: Steering = Steering {},
  about_face_left: F64 = 0.0,
  next_shift_at: F64 = time_between_shifts,
  rng: Rng,
}
  // The gate lets nobody out while a lantern is still lost, and there's no other way out.
  claim if @is_won { @lost_lanterns.is_empty() }
  claim if @is_won { @field.player.at.cell() == @field.maze.plan.gate_cell() }
  claim every cell in @lost_lanterns { @field.maze.plan.has_cell(cell) }
  claim @seconds >= 0.0
  // She's never both out and caught, and no Husk stirs before its lantern is found.
  claim if @is_won { @haunt.catcher is none }
  claim @haunt.sleeps_from(lantern_count - @lost_lanterns.size)
  // Only a frame changes the maze or a Husk, moves her, finds a lantern, wins or takes any time.
  claim every pub method except [advance] {
    identical(@field.maze, old @field.maze)
      and identical(@field.player, old @field.player)
      and @lost_lanterns == old @lost_lanterns
      and identical(@haunt, old @haunt)
      and @is_won == old @is_won
      and identical(@seconds, old @seconds)
  }
  // A scarecrow stays where it was posted, facing the same way, until it's picked up.
  claim every method except [post_scarecrow, pick_up_scarecrow] {
    identical(@field.scarecrows, old @field.scarecrows)
  }
  // The mirror is up only within two seconds of when she last raised it, and stays up for 1.999.
  claim if @field.is_mirror_up {
    @mirror.raised_at is some(then) and not (@seconds - then >= 2.0)
  }
  claim if @mirror.raised_at is some(then) and @seconds - then <= 1.999 { @field.is_mirror_up }
  // Nothing but her press raises it.
  claim every method except [raise_mirror] { identical(@mirror, old @mirror) }

pub proof fn no_lantern_is_shut_in(game: Game) {
  spec plan = game.field.maze.plan
  claim every cell in game.lost_lanterns {
    any steps: Int { can_walk(plan, cell, plan.gate_cell(), steps) }
  }
}

pub fn Game.new(width: Width, seed: Int, is_haunted: Bool = false) -> Game {
  claim result.lost_lanterns.size == lantern_count
  claim result.mirror.raised_at is none

  var rng = random.new(seed)
  planted = planting.plant(width, edit rng)
  lost_lanterns = planting.lantern_cells(width, edit rng)
  haunt = if is_haunted { Haunt.in_corners(width) } else { Haunt.empty() }
  var game = Game { field: Field(planted), lost_lanterns, haunt, rng }
  _ = game.look_about()
  game
}

spec fn Game.her_cell(self) -> Cell { @field.player.at.cell() }

// She's within half a cell of where a lantern in her cell would stand.
spec fn Game.is_near_the_middle(self) -> Bool {
  center(@her_cell()).distance_to(@field.player.at) <= 0.5
}

pub fn Game.lanterns_found(self) -> Int { lantern_count - @lost_lanterns.size }
pub fn Game.is_haunted(self) -> Bool { not @haunt.husks.is_empty() }
pub fn Game.is_caught(self) -> Bool { @haunt.catcher is not none }
pub fn Game.is_over(self) -> Bool { @is_won or @is_caught() }

pub fn Game.post_scarecrow(edit self) -> Bool {
  claim result == (old @field.carried() > 0)
  claim if result { is_one_posted(old @field, @field) } else { identical(self, old self) }

  @field.post()
}

pub fn Game.pick_up_scarecrow(edit self) -> Bool {
  claim result == can_pick_one_up(old @field)
  claim if result { is_one_picked_up(old @field, @field) } else { identical(self, old self) }

  @field.pick_up()
}

// Starts a quick half turn, unless she's already making one.
pub fn Game.turn_around(edit self) {
  if @about_face_left == 0.0 { @about_face_left = pi }
}

pub fn Game.raise_mirror(edit self) {
  // It rises just when it hasn't for seven seconds. Any other press does nothing, then or later.
  claim if old @mirror.raised_at is some(then) and not (@seconds - then >= 7.0) {
    identical(self, old self)
  } else {
    @field.is_mirror_up and identical(@mirror.raised_at, some(@seconds))
  }

  if not @mirror.is_ready(@seconds) { return }
  @mirror = Mirror { raised_at: @seconds }
  @field.set_mirror(true)
}

// Plays one frame. The corn moves last, so it's judged by the very view that's about to be drawn.
pub fn Game.advance(edit self, steering: Steering, elapsed: F64) -> News {
  claim looks_the_same(@field, old @field.maze.plan, @field.maze.plan)
  claim match result.shift {
    some(shift) => is_one_swap(old @field.maze.plan, @field.maze.plan, shift)
    none => identical(@field.maze, old @field.maze)
  }

  claim if result.shift is some(shift) { is_clear_of_everyone(@field, shift.closed) }

  claim @seconds >= old @seconds

  // The Husks go by where she now stands and faces, and move before the corn does.
  claim is_fair_hunt(@field, old @field.maze.plan, old @haunt, @haunt, @seconds)
  claim if @is_caught() { identical(@field.maze, old @field.maze) }

  // She gets where she is by way of gaps, and never through a hedge.
  claim can_walk(old @field.maze.plan, old @her_cell(), @her_cell(), 2)

  // A lantern is found only from its own cell, and she can't stand by one without finding it.
  claim if result.found_lantern {
    (old @lost_lanterns).has(@her_cell())
      and @is_near_the_middle()
      and @lost_lanterns == (old @lost_lanterns).filter(cell => cell != @her_cell())
  } else {
    @lost_lanterns == old @lost_lanterns
  }

  spec is_played = elapsed > 0.0 and not old @is_caught()
  claim if is_played and @is_near_the_middle() { not @lost_lanterns.has(@her_cell()) }

  // With every lantern the gate does let her out, and then the game stands still.
  claim if is_played and @lost_lanterns.is_empty() and @is_at_gate() { @is_won }
  claim if old @is_over() { identical(self, old self) }

  if @is_over() or elapsed <= 0.0 or elapsed.is_nan() { return News {} }
  time = min(elapsed, longest_frame)
  @seconds += time
  @field.set_mirror(@mirror.is_up(@seconds))
  @move(steering, time)
  found_lantern = @gather()
  surprises = @look_about()
  footsteps = if @is_won {
    List<Cell>()
  } else {
    @haunt.advance(@field, @lanterns_found(), @seconds)
  }

  // After a catch the corn keeps still, or it might close the gap that she was caught through.
  shift = if @is_caught() { none } else { @stir() }
  News { shift, found_lantern, surprises, footsteps }
}

fn Game.move(edit self, steering: Steering, time: F64) {
  proved require not @is_won
  claim identical(@field.maze, old @field.maze)
  claim can_walk(@field.maze.plan, old @her_cell(), @her_cell(), 2)

  @motion += (steering - @motion) * min(time / easing_time, 1.0)
  whirl = min(@about_face_left, about_face_speed * time)
  @about_face_left -= whirl
  @field.turn(@motion.turn * turning_speed * time + whirl)

  // Even in the longest frame, half of the way is shorter than `walking.longest_step`.
  speed = if @motion.walk < 0.0 { backward_speed } else { forward_speed }
  @field.step(@motion.walk * speed * time / 2.0)
  @field.step(@motion.walk * speed * time / 2.0)
}

// Takes the lantern in her cell if it's in reach, and returns whether she did. With all three, she
// can leave.
fn Game.gather(edit self) -> Bool {
  proved require not @is_caught()

  (at, lost) = (@field.player.at, @lost_lanterns.size)
  @lost_lanterns.retain(cell => not can_reach_lantern(at, cell))
  @is_won = @lost_lanterns.is_empty() and @is_at_gate()
  @lost_lanterns.size < lost
}

fn can_reach_lantern(from: Point, cell: Cell) -> Bool {
  from.cell() == cell and center(cell).distance_to(from) <= lantern_reach
}

pub fn Game.is_at_gate(self) -> Bool {
  at = @field.player.at
  at.cell() == @field.maze.plan.gate_cell()
    and walking.room(Vector.of_point(at), at.cell(), :south) < gate_reach
}

fn Game.look_about(edit self) -> List<Edge> {
  seen = Set.of(@field.watchers().edges_seen_by(:her))
  surprises = @memory.take_in(@field.maze.plan, seen, @seconds)
  @noticed += surprises.size
  surprises
}

// If its move is refused, as it is when she's standing in the gap, the corn tries again next frame.
fn Game.stir(edit self) -> Shift? {
  if @seconds < @next_shift_at { return none }
  watched = @field.watched_edges()
  shift = try restless.propose(@field.maze.plan, watched, @memory, @seconds, edit @rng)
  if not @field.shift(shift) { return none }
  @next_shift_at = @seconds + time_between_shifts * (0.5 + @rng.float())
  shift
}
