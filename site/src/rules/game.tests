import ./autopilot
import ./sight
import ./sketches { cell, small_maze }

fn Game.play(edit self, steering: Steering, frames: Int) {
  for _ in 0..frames { _ = @advance(steering, 0.1) }
}

test "someone who goes only by what she's seen can win" {
  var state = Game(each(5, 7, 11), each(1, 2, 3))
  while not state.is_won and state.seconds < 900.0 { state.play(autopilot.steer(state), 1) }
  expect state.is_won and state.lanterns_found() == 3
  expect state.field.player.at.cell() == state.field.maze.plan.gate_cell()

  won = state
  state.play(Steering { walk: 1.0, turn: 1.0 }, 30)
  expect state.seconds == won.seconds and state.field == won.field
}

test "she remembers her first view, even before a frame has passed" {
  state = Game(5, 4)
  expect state.memory.has_seen_since(state.field.player.at.cell().edge(:west), 0.0)
}

test "she doesn't remember what only a scarecrow has seen" {
  var state = small_game([cell(0, 0)])
  expect state.post_scarecrow()
  state.field.turn(pi)
  state.play(Steering {}, 1)
  expect not state.memory.has_seen_since(cell(1, 1).edge(:north), 0.0)
  expect state.memory.has_seen_since(state.field.maze.plan.gate(), 0.0)
}

test "the gate stays shut while the lanterns are lost" {
  var state = Game(5, 1)
  state.play(Steering { walk: -1.0 }, 10)
  expect state.is_at_gate() and not state.is_won
}

fn small_game(lost_lanterns: [Cell]) -> Game {
  Game { field: Field(small_maze()), lost_lanterns, rng: random.new(1) }
}

// A game that's already under way. Its corn first moves at `next_shift_at`.
pub fn staged(
  take world: Field,
  take haunt: Haunt,
  lost_lanterns: [Cell],
  next_shift_at: F64 = 1e9,
) -> Game {
  Game { field: world, haunt, lost_lanterns, next_shift_at, rng: random.new(1) }
}

// Goes an exact distance, which steering can't, and then plays one frame.
fn Game.walk(edit self, hundredths: Int) -> News {
  for _ in 0..hundredths { @field.step(0.01) }
  @advance(Steering {}, 0.01)
}

test "a lantern isn't found through a hedge" {
  var state = small_game([cell(2, 2)])
  state.field.turn(pi / 2.0)
  expect not state.walk(100).found_lantern and state.lost_lanterns == [cell(2, 2)]
}

test "a lantern is found as she enters its cell, and not from the line before it" {
  var state = small_game([cell(0, 0), cell(1, 1), cell(2, 2)])
  expect not state.walk(50).found_lantern
  expect state.field.player.at.y == 20_000 and state.field.player.at.cell() == cell(1, 2)
  expect state.walk(1).found_lantern and state.lost_lanterns == [cell(0, 0), cell(2, 2)]
  expect not state.walk(1).found_lantern and state.lanterns_found() == 1
}

test "a lantern isn't found from the rim of its cell, over half a cell away" {
  var state = small_game([cell(1, 1)])
  state.field.turn(pi / 2.0)
  _ = state.walk(13)
  state.field.turn(-pi / 2.0)
  expect not state.walk(51).found_lantern and state.field.player.at.cell() == cell(1, 1)
  expect state.walk(1).found_lantern
}

test "with every lantern, she wins by walking up to the gate, and not just into its cell" {
  var state = small_game([])
  state.field.turn(pi)
  _ = state.walk(4)
  expect not state.is_won
  _ = state.walk(2)
  expect state.is_won
}

test "the border beside the gate is no way out" {
  var state = small_game([])
  for _ in 0..2 {
    state.field.turn(-pi / 2.0)
    _ = state.walk(100)
  }

  expect state.field.player.at == Point { x: 5_000, y: 26_400 } and not state.is_won
}

test "turning around is half a turn, even if it's asked for twice" {
  var state = Game(5, 1)
  state.turn_around()
  state.play(Steering {}, 1)
  state.turn_around()
  state.play(Steering {}, 10)
  expect state.field.player.heading.is_near(pi, 1e-9)
}

test "a long stall counts as one short frame" {
  var state = Game(5, 1)
  _ = state.advance(Steering { walk: 1.0 }, 60.0)
  expect state.seconds == 0.1 and state.field.player.at.y == 45_000 - 1_600
}

test "walking backward is a little slower" {
  var state = Game(5, 1)
  state.field.turn(pi)
  state.play(Steering { walk: -1.0 }, 1)
  expect state.field.player.at.y == 45_000 - 1_250
}

test "a frame that has no length changes nothing" {
  var state = Game(5, 1)
  expect state.advance(Steering { walk: 1.0 }, each(0.0, -1.0, 0.0 / 0.0)) == News {}
  expect state.seconds == 0.0 and state.field == Game(5, 1).field
}

test "the corn moves about once a second, and never where a plain ray caster can see" {
  seed = each(0..6)
  var state = Game(7, seed), rng = random.new(seed), shifts = 0
  while state.seconds < 30.0 and not state.is_won {
    if rng.chance(0.02) { _ = state.post_scarecrow() }
    if rng.chance(0.05) { _ = state.pick_up_scarecrow() }
    before = state.field.maze.plan
    _ = state.advance(autopilot.steer(state), 0.1)
    after = state.field.maze.plan
    changed = grid.edges(7).filter(edge => before.is_hedge(edge) != after.is_hedge(edge))
    if changed.is_empty() { continue }

    shifts += 1
    expect changed.size == 2 and after.hedges.size == before.hedges.size
    for pose in state.field.scarecrows + [state.field.player] {
      for ray in -87..=87 {
        angle = pose.heading + F64(ray) / 100.0
        expect not sight.edges_along(before, pose.at, angle.sin(), -angle.cos())
          .any(edge => changed.has(edge))
      }
    }
  }

  expect (F64(shifts) / state.seconds).is_near(1.0, 0.25)
}

// Whether an edge changes while she stands still for a minute.
fn Game.lets_change(edit self, edge: Edge) -> Bool {
  was_hedge = @field.maze.plan.is_hedge(edge)
  for _ in 0..600 {
    @play(Steering {}, 1)
    if @field.maze.plan.is_hedge(edge) != was_hedge { return true }
  }

  false
}

test "a hedge that she's walked up to opens behind her back, unless a scarecrow watches it" {
  (turns_away, posts) = (each(false, true), each(false, true))
  var state = Game(7, 3)
  state.play(Steering { walk: 1.0 }, 9)
  hedge = state.field.player.at.cell().edge(:north)
  expect state.field.maze.plan.is_hedge(hedge)
  if posts { expect state.post_scarecrow() }
  if turns_away { state.turn_around() }
  expect state.lets_change(hedge) == (turns_away and not posts)
}

// She walks one cell in from the gate, and waits.
fn loses_the_way_home(seed: Int, is_backward: Bool) -> Bool {
  var state = Game(7, seed)
  if is_backward { state.turn_around() }
  state.play(Steering {}, 4)
  state.play(Steering { walk: if is_backward { -1.0 } else { 1.0 } }, 8)
  state.lets_change(state.field.maze.plan.gate_cell().edge(:north))
}

test "the way that she came stays open if she walks backward, and may close if she doesn't" {
  seeds = List.filled_by(12, seed => seed)
  expect not seeds.any(seed => loses_the_way_home(seed, true))
  expect seeds.any(seed => loses_the_way_home(seed, false))
}
