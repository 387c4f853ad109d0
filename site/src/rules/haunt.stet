// The Husks of one game, and how they hunt her. Only `Haunt.advance` can move one.
import ./field { Field }
import ./grid { Cell, Side, Width }
import ./husk { Husk }
import ./plan { Plan }
import ./watch { Watch, is_cell_watched, she_watches }

// She's warned of a Husk that's within this many steps' walk.
const warning_steps = 3

// `husks` is in waking order, and is empty if the game isn't haunted. `catcher` is the position of
// the one that has caught her.
pub type Haunt { pub readonly husks: List<Husk> = [], pub readonly catcher: Int? = none }
  // No two share a cell.
  claim every one in 0..@husks.size {
    every other in 0..@husks.size { one == other or @husks[one].cell != @husks[other].cell }
  }

pub fn Haunt.empty() -> Haunt { Haunt {} }

pub fn Haunt.in_corners(width: Width) -> Haunt {
  Haunt {
    husks: [
      Husk { cell: Cell { column: width - 1, row: 0 } },
      Husk { cell: Cell { column: 0, row: 0 } },
      Husk { cell: Cell { column: 0, row: width - 1 } },
    ],
  }
}

pub fn Haunt.cells(self) -> List<Cell> { @husks.map(it => it.cell) }

// Whether one that's awake and unwatched is near enough that she has to be warned.
pub fn Haunt.is_stalking(self, world: Field) -> Bool {
  awake = @husks.filter(it => it.is_awake())
  if awake.is_empty() { return false }

  (watch, distances) = (Watch.by_everyone(world), world.maze.plan.distances(world.player.at.cell()))
  awake.any(
    it => not watch.covers(it.cell)
      and distances.get(it.cell) is some(steps)
      and steps <= warning_steps
  )
}

// It's awake, unwatched and has waited, and there's a gap between its cell and `target`.
spec fn may_reach(world: Field, plan: Plan, hunter: Husk, target: Cell, now: F64) -> Bool {
  hunter.mood is :loose(since)
    and now - since >= 0.699
    and not is_cell_watched(world, plan, hunter.cell)
    and any side: Side { plan.through(hunter.cell, side) == target }
}

// It stays, or takes one fair step into an unwatched cell. If she can see it, it keeps its posture.
spec fn is_fair_turn(world: Field, plan: Plan, before: Husk, after: Husk, now: F64) -> Bool {
  (after.cell == before.cell
      or (may_reach(world, plan, before, after.cell, now)
        and not is_cell_watched(world, plan, after.cell)))
    and if she_watches(world, plan, before.cell) { after.is_reaching == before.is_reaching }
}

// It catches her from where it stands.
spec fn is_fair_catch(world: Field, plan: Plan, before: Husk, after: Husk, now: F64) -> Bool {
  after.cell == before.cell and may_reach(world, plan, before, world.player.at.cell(), now)
}

// Each Husk has had a fair turn, and any new catch is fair too.
pub spec fn is_fair_hunt(world: Field, plan: Plan, before: Haunt, after: Haunt, now: F64) -> Bool {
  after.husks.size == before.husks.size
    and every at in 0..before.husks.size {
      is_fair_turn(world, plan, before.husks[at], after.husks[at], now)
    }
    and (after.catcher == before.catcher
      or (after.catcher is some(at)
        and 0 <= at < before.husks.size
        and is_fair_catch(world, plan, before.husks[at], after.husks[at], now)))
}

// Each Husk whose lantern is still lost is fast asleep.
pub spec fn Haunt.sleeps_from(self, lanterns_found: Int) -> Bool {
  every at in 0..@husks.size { at < lanterns_found or @husks[at].mood is :asleep }
}

// Plays their part of a frame, and returns the cells that they've stepped into.
pub fn Haunt.advance(edit self, world: Field, lanterns_found: Int, now: F64) -> List<Cell> {
  claim is_fair_hunt(world, world.maze.plan, old self, self, now)
  claim if (old self).sleeps_from(lanterns_found) { @sleeps_from(lanterns_found) }

  var footsteps = List<Cell>()
  if @husks.is_empty() { return footsteps }

  watch = Watch.by_everyone(world)
  for at in 0..@husks.size {
    invariant every later in at..@husks.size { identical(@husks[later], (old @husks)[later]) }

    if @catcher is not none { break }
    if @take_turn(at, world, watch, at < lanterns_found, now) is some(cell) { footsteps.push(cell) }
  }

  footsteps
}

// Returns the cell that this Husk steps into, if it does.
fn Haunt.take_turn(
  edit self,
  at: Int,
  world: Field,
  watch: Watch,
  is_called: Bool,
  now: F64,
) -> Cell? {
  proved require 0 <= at < @husks.size
  proved require every cell: Cell {
    if is_cell_watched(world, world.maze.plan, cell) { watch.covers(cell) }
  }

  spec before = (old @husks)[at]
  claim @husks.size == old @husks.size
  claim every other in 0..@husks.size {
    other == at or identical(@husks[other], (old @husks)[other])
  }

  claim is_fair_turn(world, world.maze.plan, before, @husks[at], now)
  claim @catcher == old @catcher
    or (@catcher == at and is_fair_catch(world, world.maze.plan, before, @husks[at], now))
  claim if before.mood is :asleep and not is_called { @husks[at].mood is :asleep }

  @husks[at].take_stock(world, watch, is_called, now)
  if not @husks[at].is_ready(now) { return none }
  (plan, her_cell) = (world.maze.plan, world.player.at.cell())
  (_, next) = plan.step_nearer(plan.distances(her_cell), @husks[at].cell)
    else panic("every other cell has a walk to hers")

  if next == her_cell {
    @catcher = at
    return none
  }

  if watch.covers(next) or @husks.any(other => other.cell == next) { return none }
  @husks[at] = Husk { ..@husks[at], cell: next, mood: :loose(now) }
  next
}
