// A plain model of the Husks, from the rules' own words. It counts frames of a tenth of a second.
import random

import ./field { Field }
import ./game { Game, News, Steering }
import ./grid { Cell, Side }
import ./plan { Plan }
import ./sketches { cell }
import ./warden { Choice, Warden }
import ./watch { Watch }

// Each count includes the frame in which it began.
data ModelHusk {
  cell: Cell,
  frames_called: Int = 0,
  frames_unwatched: Int = 0,
  mark: Cell? = none,
  marked_at: Int = 0,
}

fn ModelHusk.is_awake(self) -> Bool { @frames_called > 20 }

data Model { husks: List<ModelHusk>, catcher: Int? = none, frame: Int = 0, raised_at: Int = -99 }

// The cells after `from` on the way to `to`. A maze has no loops, so there's only one way.
fn way(plan: Plan, from: Cell, to: Cell, behind: Cell? = none) -> List<Cell>? {
  if from == to { return List<Cell>() }
  for side in Side.all {
    next = plan.through(from, side) else continue
    if behind != next and way(plan, next, to, behind: from) is some(rest) { return [next] + rest }
  }

  none
}

fn way_to_her(world: Field, from: Cell) -> List<Cell> {
  way(world.maze.plan, from, world.player.at.cell()) else panic("a maze is connected")
}

// The mirror is up for the 19 frames that end within two seconds, and is ready after seven. The
// game's clock may fall just short of that, so she doesn't press in the frame that ends at seven.
fn Model.may_press(self) -> Bool { @frame != @raised_at + 70 }
fn Model.is_mirror_up(self) -> Bool { @frame < @raised_at + 20 }

fn Model.press_mirror(edit self) {
  if @frame >= @raised_at + 70 { @raised_at = @frame }
}

fn Model.watch(self, world: Field) -> Watch {
  var gazes = (world.scarecrows + [world.player]).map(pose => pose.gaze())
  if @is_mirror_up() { gazes.push(world.player.mirror_gaze()) }
  Watch(world.maze.plan, gazes)
}

fn Model.play(edit self, world: Field, lanterns_found: Int) {
  @frame += 1
  watch = @watch(world)
  for at in 0..3 {
    var it = @husks[at]
    if at < lanterns_found { it.frames_called += 1 }
    it.frames_unwatched = if it.is_awake() and not watch.covers(it.cell) {
      it.frames_unwatched + 1
    } else {
      0
    }

    if it.mark is some(mark) and (watch.covers(mark) or @frame >= it.marked_at + 250) {
      it.mark = none
    }

    if watch.covers(it.cell) { it = ModelHusk { ..it, mark: it.cell, marked_at: @frame } }

    if it.frames_unwatched > 7 {
      next = way_to_her(world, it.cell)[0]
      if next == world.player.at.cell() {
        @catcher = at
      } else if not watch.covers(next) and @husks.all(other => other.cell != next) {
        it = ModelHusk { ..it, cell: next, frames_unwatched: 1 }
      }
    }

    @husks[at] = it
    if @catcher is not none { return }
  }
}

fn Model.warns(self, world: Field) -> Bool {
  @husks.any(
    it => it.is_awake()
      and not @watch(world).covers(it.cell)
      and way_to_her(world, it.cell).size <= 3
  )
}

test "while the corn moves, the Husks, their marks and the warning agree with a plain model" {
  set_time_limit(5m)
  (width, seed, uses_mirror) = (each(5, 7, 11), each(0..12), each(false, true))
  var state = Game(width, seed, is_haunted: true), rng = random.new(seed)
  corners = [cell(width - 1, 0), cell(0, 0), cell(0, width - 1)]
  var model = Model { husks: corners.map(it => ModelHusk { cell: it }) }
  var mind = Warden {}, news = News {}
  while not state.is_over() and state.seconds < 60.0 {
    if rng.chance(0.03) { _ = state.pick_up_scarecrow() }
    whim = Choice {
      steering: Steering { walk: -1.0 },
      posts: rng.chance(0.1),
      turns_around: rng.chance(0.1),
    }

    if uses_mirror and rng.chance(0.1) and model.may_press() {
      state.raise_mirror()
      model.press_mirror()
    }

    hedges = state.field.maze
    news =
      warden.play_frame(edit state, if rng.chance(0.1) { whim } else { mind.choose(state, news) })
    if not state.is_won {
      model.play(
        field.staged(hedges, state.field.player, state.field.scarecrows),
        state.lanterns_found(),
      )
    }

    expect state.haunt.husks.map(it => (it.cell, it.is_awake(), it.last_watched?.cell))
      == model.husks.map(it => (it.cell, it.is_awake(), it.mark))
    expect state.haunt.catcher == model.catcher
    expect state.haunt.is_stalking(state.field) == model.warns(state.field)
  }
}
