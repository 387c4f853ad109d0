// The maze, and everyone who's watching it. Only `Field.shift` can change a hedge.
import math { pi, tau }

import ./geometry { Arrow, Point, Wedge, comes_between, separates }
import ./grid { Edge }
import ./maze { Maze, Shift, is_one_swap }
import ./plan { Plan, can_walk }
import ./sight { Gaze, can_see }
import ./walking
import ./watchers { Watchers }

pub const scarecrow_count = 2

// The player and her scarecrows see this many radians to each side, or about 100° in all.
pub const half_view = 0.875

// Her mirror covers about 66°.
const mirror_half_view = 0.575

// She can pick up a scarecrow that's within this many cells.
const arms_reach = 0.85

// A heading is in radians, clockwise from north.
pub data Pose { at: Point, heading: F64 }

pub fn Pose.gaze(self) -> Gaze {
  claim result.eye == @at

  @gaze_within(half_view)
}

// Her mirror looks straight behind her, from her own eye.
pub fn Pose.mirror_gaze(self) -> Gaze {
  claim result.eye == @at

  @reversed().gaze_within(mirror_half_view)
}

pub fn Pose.reversed(self) -> Pose { Pose { at: @at, heading: @heading + pi } }

fn Pose.gaze_within(self, spread: F64) -> Gaze {
  (left, right) = (Arrow.along(@heading - spread), Arrow.along(@heading + spread))
  Gaze { eye: @at, wedge: Wedge { left, right } }
}

// `scarecrows` has those that are posted. She carries the others, which see nothing. A field has no
// clock, so it knows only whether her mirror is up, and its `Game` decides when that is.
pub type Field {
  pub readonly maze: Maze,
  pub readonly player: Pose,
  pub readonly scarecrows: List<Pose> = [],
  pub readonly is_mirror_up: Bool = false,
}
  claim @scarecrows.size <= scarecrow_count
  claim @maze.plan.has_cell(@player.at.cell())
  claim every method except [shift] { identical(@maze, old @maze) }
  claim every method except [post, pick_up] { identical(@scarecrows, old @scarecrows) }

// She starts just inside the gate, with her back to it.
pub fn Field.new(take planted: Maze) -> Field {
  Field {
    player: Pose { at: geometry.center(planted.plan.gate_cell()), heading: 0.0 },
    maze: planted,
  }
}

pub proof fn she_is_never_shut_in(field: Field) {
  claim any steps: Int {
    can_walk(field.maze.plan, field.player.at.cell(), field.maze.plan.gate_cell(), steps)
  }
}

pub fn Field.watchers(self) -> Watchers {
  Watchers {
    plan: @maze.plan,
    player: @player,
    is_mirror_up: @is_mirror_up,
    scarecrows: @scarecrows,
  }
}

// Whether the player, her raised mirror or a scarecrow can see any part of the edge, if the hedges
// stand as in `plan`.
pub spec fn is_watched(field: Field, plan: Plan, edge: Edge) -> Bool {
  can_see(plan, field.player.gaze(), edge)
    or (field.is_mirror_up and can_see(plan, field.player.mirror_gaze(), edge))
    or any pose in field.scarecrows { can_see(plan, pose.gaze(), edge) }
}

// No edge differs between the two plans that someone would see in either of them.
pub spec fn looks_the_same(field: Field, before: Plan, after: Plan) -> Bool {
  every edge: Edge {
    if is_watched(field, before, edge) or is_watched(field, after, edge) {
      after.is_hedge(edge) == before.is_hedge(edge)
    }
  }
}

pub fn Field.watched_edges(self) -> Set<Edge> {
  claim every edge: Edge {
    if is_watched(self, @maze.plan, edge) { result.has(edge) }
  }

  Set.of(@watchers().edges_seen_by(:everyone))
}

// Neither the player nor a scarecrow stands where a hedge on this edge would.
pub spec fn is_clear_of_everyone(field: Field, edge: Edge) -> Bool {
  not walking.is_in_the_way(field.player.at, edge)
    and every pose in field.scarecrows { not walking.is_in_the_way(pose.at, edge) }
}

fn Field.is_stood_in(self, edge: Edge) -> Bool {
  walking.stands_in(@player.at, edge) or @scarecrows.any(pose => walking.stands_in(pose.at, edge))
}

// Makes the shift if the rules allow it, and returns whether it did.
pub fn Field.shift(edit self, shift: Shift) -> Bool {
  claim if result {
    is_one_swap(old @maze.plan, @maze.plan, shift) and is_clear_of_everyone(self, shift.closed)
  } else {
    identical(@maze, old @maze)
  }

  claim looks_the_same(self, old @maze.plan, @maze.plan)
  claim identical(@player, old @player) and identical(@scarecrows, old @scarecrows)

  watched = @watched_edges()
  if watched.has(shift.opened) or watched.has(shift.closed) or @is_stood_in(shift.closed) {
    return false
  }

  shifted = @maze.shifted(shift) else return false
  proof sight.hidden_changes_stay_hidden(@maze.plan, shifted.plan, @player.gaze())
  if @is_mirror_up {
    proof sight.hidden_changes_stay_hidden(@maze.plan, shifted.plan, @player.mirror_gaze())
  }

  prove every pose in @scarecrows {
    every edge: Edge {
      can_see(shifted.plan, pose.gaze(), edge) == can_see(@maze.plan, pose.gaze(), edge)
    }
  } by {
    sight.hidden_changes_stay_hidden(@maze.plan, shifted.plan, pose.gaze())
  }

  @maze = shifted
  true
}

pub fn Field.turn(edit self, angle: F64) {
  @player.heading = (@player.heading + angle).floor_mod(tau)
}

pub fn Field.step(edit self, distance: F64) {
  @player.at = walking.step(@maze.plan, @player.at, @player.heading, distance)
}

pub fn Field.set_mirror(edit self, is_up: Bool) { @is_mirror_up = is_up }

pub fn Field.carried(self) -> Int { scarecrow_count - @scarecrows.size }

// There's one more scarecrow, which faces the way that she does, and the others are as they were.
pub spec fn is_one_posted(before: Field, after: Field) -> Bool {
  after.scarecrows.last() is some(posted)
    and identical(after.scarecrows, before.scarecrows + [posted])
    and identical(posted.heading, before.player.heading)
}

// Plants a scarecrow a little ahead of her, facing the way that she does.
pub fn Field.post(edit self) -> Bool {
  claim result == (old @carried() > 0)
  claim if result { is_one_posted(old self, self) } else { identical(self, old self) }

  if @carried() == 0 { return false }
  var pose = @player
  for _ in 0..7 {
    pose.at = walking.step(@maze.plan, pose.at, pose.heading, walking.longest_step)
  }

  @scarecrows.push(pose)
  true
}

// The index of the nearest scarecrow that she can reach.
pub fn Field.scarecrow_in_reach(self) -> Int? {
  List
    .filled_by(@scarecrows.size, index => index)
    .filter(index => @can_reach(@scarecrows[index].at))
    .min_by(index => @scarecrows[index].at.distance_to(@player.at))
}

fn Field.can_reach(self, point: Point) -> Bool {
  point.distance_to(@player.at) <= arms_reach
    and @maze.plan.hedges.all(hedge => not separates(hedge, @player.at, point))
}

// The point is near her, and no part of any hedge is between them.
spec fn is_within_reach(field: Field, point: Point) -> Bool {
  point.distance_to(field.player.at) <= arms_reach
    and every hedge in field.maze.plan.hedges { not comes_between(hedge, field.player.at, point) }
}

pub spec fn can_pick_one_up(field: Field) -> Bool {
  any pose in field.scarecrows { is_within_reach(field, pose.at) }
}

// One scarecrow that was within her reach has gone, and the others are as they were.
pub spec fn is_one_picked_up(before: Field, after: Field) -> Bool {
  any at, pose in before.scarecrows {
    is_within_reach(before, pose.at)
      and identical(after.scarecrows, before.scarecrows[..at] + before.scarecrows[at + 1..])
  }
}

pub fn Field.pick_up(edit self) -> Bool {
  claim result == can_pick_one_up(old self)
  claim if result { is_one_picked_up(old self, self) } else { identical(self, old self) }

  _ = @scarecrows.remove(@scarecrow_in_reach() else return false)
  true
}
