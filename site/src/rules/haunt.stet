// The Husks of one game, and how they hunt her. Only `Haunt.advance` can move one.
import ./field { Field }
import ./grid { Cell, Width }
import ./husk { Husk }
import ./watch { Watch }

// She's warned of a Husk that's within this many steps' walk.
const warning_steps = 3

// `husks` is in waking order, and is empty if the game isn't haunted. `catcher` is the position of
// the one that has caught her.
pub type Haunt { pub readonly husks: List<Husk> = [], pub readonly catcher: Int? = none }
  // No two share a cell.
  claim every one in 0..@husks.size {
    every other in 0..@husks.size { one == other or @husks[one].cell != @husks[other].cell }
  }

pub fn Haunt.empty() -> Haunt { Haunt {} }

pub fn Haunt.in_corners(width: Width) -> Haunt {
  Haunt {
    husks: [
      Husk { cell: Cell { column: width - 1, row: 0 } },
      Husk { cell: Cell { column: 0, row: 0 } },
      Husk { cell: Cell { column: 0, row: width - 1 } },
    ],
  }
}

pub fn Haunt.cells(self) -> List<Cell> { @husks.map(it => it.cell) }

// Whether one that's awake and unwatched is near enough that she has to be warned.
pub fn Haunt.is_stalking(self, world: Field) -> Bool {
  awake = @husks.filter(it => it.is_awake())
  if awake.is_empty() { return false }

  (watch, distances) = (Watch.by_everyone(world), world.maze.plan.distances(world.player.at.cell()))
  awake.any(
    it => not watch.covers(it.cell)
      and distances.get(it.cell) is some(steps)
      and steps <= warning_steps
  )
}

// Plays their part of a frame, and returns the cells that they've stepped into.
pub fn Haunt.advance(edit self, world: Field, lanterns_found: Int, now: F64) -> List<Cell> {
  var footsteps = List<Cell>()
  if @husks.is_empty() { return footsteps }

  watch = Watch.by_everyone(world)
  for at in 0..@husks.size {
    if @catcher is not none { break }
    @husks[at].take_stock(world, watch, at < lanterns_found, now)
    if @hunt(at, world, watch, now) is some(cell) { footsteps.push(cell) }
  }

  footsteps
}

// Returns the cell that this Husk steps into, if it does.
fn Haunt.hunt(edit self, at: Int, world: Field, watch: Watch, now: F64) -> Cell? {
  if not @husks[at].is_ready(now) { return none }
  (plan, her_cell) = (world.maze.plan, world.player.at.cell())
  (_, next) = plan.step_nearer(plan.distances(her_cell), @husks[at].cell)
    else panic("every other cell has a walk to hers")

  if next == her_cell {
    @catcher = at
    return none
  }

  if watch.covers(next) or @husks.any(other => other.cell == next) { return none }
  @husks[at] = Husk { ..@husks[at], cell: next, mood: :loose(now) }
  next
}
