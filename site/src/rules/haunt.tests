import math { pi }

import ./autopilot
import ./field { Pose }
import ./game { Game, Steering }
import ./geometry { center }
import ./maze { Maze }
import ./sketches { cell, maze_of }

const east = pi / 2.0
const west = 1.5 * pi

// A, B, C, D and E are columns 1 to 5 of the second row.
fn corridor() -> Maze {
  maze_of("""
    +--+--+--+--+--+--+--+
    |                    |
    +  +--+--+--+--+--+--+
    |   A  B  C  D  E    |
    +--+--+--+--+--+--+  +
    |                    |
    +--+--+  +--+--+--+--+
    |                    |
    +--+--+--+  +--+--+--+
    |                    |
    +--+--+--+  +--+--+--+
    |                    |
    +--+--+--+  +--+--+--+
    |                    |
    +--+--+--+--+--+--+--+
    """)
}

fn in_corridor(letter: Char) -> Cell { cell(Int(letter) - Int('A') + 1, 1) }
fn standing(place: Cell, heading: F64) -> Pose { Pose { at: center(place), heading } }

// They've all just stepped.
fn loose_in(cells: [Cell]) -> Haunt {
  Haunt { husks: cells.map(it => Husk { cell: it, mood: :loose(0.0) }) }
}

// She's in E, facing east, and the first Husk is in A.
pub fn chase(scarecrows: [Pose] = [], others: [Cell] = []) -> Game {
  world = field.staged(corridor(), standing(in_corridor('E'), east), scarecrows)
  game.staged(world, loose_in([in_corridor('A')] + others), [])
}

pub fn play_until(edit state: Game, seconds: F64, walk: F64 = 0.0) {
  while state.seconds < seconds - 0.005 and not state.is_over() {
    _ = state.advance(Steering { walk }, 0.01)
  }
}

fn places(state: Game) -> List<Cell> { state.haunt.cells() }
fn awake(state: Game) -> List<Bool> { state.haunt.husks.map(it => it.is_awake()) }

test "they sleep in their corners, and the northeast one wakes two seconds after a lantern" {
  corners = [cell(6, 0), cell(0, 0), cell(0, 6)]
  expect places(Game(7, 3, is_haunted: true)) == corners and places(Game(7, 3)).is_empty()

  world = field.staged(corridor(), standing(cell(3, 6), pi), [])
  var state = game.staged(world, Haunt.in_corners(7), [cell(3, 5), cell(0, 3), cell(6, 3)])
  for frame in 1..=700 {
    news = state.advance(Steering { walk: if frame > 695 { -1.0 } else { 0.0 } }, 0.1)
    expect news.found_lantern == (frame == 700)
  }

  play_until(edit state, 71.99)
  expect awake(state) == [false, false, false]
  play_until(edit state, 72.0)
  expect awake(state) == [true, false, false]
  play_until(edit state, 72.69)
  expect places(state) == corners
  play_until(edit state, 72.7)
  expect places(state) == [cell(5, 0), cell(0, 0), cell(0, 6)]

  // The sleeper in the northwest corner is in its way.
  play_until(edit state, 90.0)
  expect places(state) == [cell(1, 0), cell(0, 0), cell(0, 6)]
    and awake(state) == [true, false, false]
}

test "each wakes on its own lantern's time, even if she finds all three within two seconds" {
  lanterns = [cell(3, 3), cell(3, 4), cell(3, 5)]
  var state = game.staged(Field(corridor()), Haunt.in_corners(7), lanterns), found = List<Int>()
  for frame in 1..=50 {
    if state.advance(Steering { walk: 1.0 }, 0.1).found_lantern { found.push(frame) }
    expect awake(state) == [0, 1, 2].map(at => found.get(at) is some(then) and frame >= then + 20)
  }

  expect found == [4, 10, 16]
}

test "behind her back it steps every 0.7 seconds, and catches her from the next cell" {
  var state = chase()
  for (seconds, from, to) in [(0.7, 'A', 'B'), (1.4, 'B', 'C'), (2.1, 'C', 'D'), (2.8, 'D', 'D')] {
    play_until(edit state, seconds - 0.01)
    expect places(state) == [in_corridor(from)] and not state.is_over()
    news = state.advance(Steering {}, 0.01)
    expect places(state) == [in_corridor(to)]
    expect news.footsteps == places(state).filter(it => it != in_corridor(from))
  }

  expect state.haunt.catcher == 0 and not state.is_won
  caught = state
  _ = state.advance(Steering { walk: 1.0 }, 0.1)
  expect state.seconds == caught.seconds and state.field == caught.field
}

test "at any frame rate, each wait runs over by a frame at most" {
  frame = 1.0 / each(11.0, 24.0, 60.0, 144.0)
  var state = chase(), last = 0.0
  while not state.is_caught() {
    if state.advance(Steering {}, frame).footsteps.is_empty() and not state.is_caught() { continue }
    expect 0.699_999 <= state.seconds - last < 0.7 + frame
    last = state.seconds
  }
}

// Returns the time of the first frame in which she can't see the first Husk.
fn look_away(edit state: Game) -> F64 {
  state.turn_around()
  while Watch.by_everyone(state.field).covers(places(state)[0]) {
    _ = state.advance(Steering {}, 0.01)
  }

  state.seconds
}

test "it stays for as long as she looks, and then has to wait afresh" {
  var state = chase()
  play_until(edit state, 1.6)
  state.turn_around()
  play_until(edit state, 30.0)
  expect places(state) == [in_corridor('C')]

  left_at = look_away(edit state)
  play_until(edit state, left_at + 0.69)
  expect places(state) == [in_corridor('C')]
  play_until(edit state, left_at + 0.7)
  expect places(state) == [in_corridor('D')]
}

test "her mirror holds it, marks it and stills the warning, and it then has to wait afresh" {
  var state = chase()
  play_until(edit state, 2.7)
  expect places(state) == [in_corridor('D')] and is_warned(state) and marks(state) == [none]
  state.raise_mirror()
  play_until(edit state, 4.69)
  expect not is_warned(state) and marks(state) == [in_corridor('D')]
  play_until(edit state, 5.39)
  expect is_warned(state) and not state.is_caught()
  play_until(edit state, 5.4)
  expect state.is_caught()
}

test "it doesn't step round a corner into a cell that her mirror shows" {
  world = field.staged(corridor(), standing(in_corridor('E'), east), [])
  var state = game.staged(world, loose_in([cell(1, 0)]), [])
  play_until(edit state, 1.3)
  state.raise_mirror()
  play_until(edit state, 3.29)
  expect places(state) == [cell(0, 0)]
  play_until(edit state, 4.0)
  expect places(state) == [cell(0, 1)]
}

test "they line up behind a scarecrow, and are still ready when it's picked up" {
  var state = chase(scarecrows: [standing(in_corridor('C'), east)], others: [cell(1, 0)])
  play_until(edit state, 20.0)
  expect places(state) == [in_corridor('B'), in_corridor('A')]

  while not state.pick_up_scarecrow() { _ = state.advance(Steering { walk: -1.0 }, 0.01) }
  expect state.advance(Steering {}, 0.01).footsteps == [in_corridor('C'), in_corridor('B')]
}

test "she can squeeze past one that a scarecrow holds, and stand with her back to it" {
  var state = chase(scarecrows: [standing(in_corridor('C'), west)])
  state.turn_around()
  play_until(edit state, 5.0)
  play_until(edit state, 9.0, walk: 1.0)
  play_until(edit state, 19.0)
  expect state.field.player.at.cell() == cell(0, 1)
  expect places(state) == [in_corridor('A')] and not state.is_caught()
}

test "the outside of a hedge doesn't hold it, and it takes the long way round" {
  world = field.staged(corridor(), standing(cell(6, 3), 0.0), [])
  var state = game.staged(world, loose_in([cell(6, 2)]), [])
  expect world.maze.plan.distances(cell(6, 3)).get(cell(6, 2)) == 9
  for step, (column, row) in [(5, 2), (4, 2), (3, 2), (2, 2), (2, 3), (3, 3), (4, 3)] {
    play_until(edit state, 0.7 * F64(step + 1))
    expect places(state) == [cell(column, row)] and not state.is_caught()
  }
}

test "she wins if she reaches the gate in the very frame of a catch" {
  walk = each(0.0, 1.0)
  world = field.staged(corridor(), standing(cell(3, 6), pi), [])
  var state = game.staged(world, loose_in([cell(3, 5)]), [])
  play_until(edit state, 0.6)
  _ = state.advance(Steering { walk }, 0.1)
  expect (state.is_won, state.is_caught()) == (walk == 1.0, walk == 0.0)
}

test "nothing moves after a catch, though another Husk and the corn are both due" {
  world = field.staged(corridor(), standing(in_corridor('E'), east), [])
  cells = [in_corridor('D'), in_corridor('A')]
  var state = game.staged(world, loose_in(cells), [], next_shift_at: 0.695)
  play_until(edit state, 0.7)
  expect state.is_caught() and places(state) == cells and state.field.maze == world.maze
}

test "the Husks make no difference to the hedges or the lanterns" {
  (width, seed) = (each(5, 7, 11), each(1, 2))
  var haunted = Game(width, seed, is_haunted: true), plain = Game(width, seed)
  while not haunted.is_over() and haunted.seconds < 60.0 {
    expect haunted.field == plain.field and haunted.lost_lanterns == plain.lost_lanterns
    steering = autopilot.steer(plain)
    _ = (haunted.advance(steering, 0.1), plain.advance(steering, 0.1))
  }
}

test "one that wakes before her eyes doesn't reach for her until she looks away" {
  world = field.staged(corridor(), standing(cell(3, 0), east), [])
  var state = game.staged(world, Haunt.in_corners(7), [cell(3, 0), cell(0, 3), cell(6, 3)])
  play_until(edit state, 5.0)
  expect awake(state) == [true, false, false] and not state.haunt.husks.any(it => it.is_reaching)
  _ = look_away(edit state)
  expect state.haunt.husks.map(it => it.is_reaching) == [true, false, false]
}

test "one that wakes in her mirror doesn't reach for her until it's down" {
  world = field.staged(corridor(), standing(cell(3, 0), west), [])
  var state = game.staged(world, Haunt.in_corners(7), [cell(3, 0), cell(0, 3), cell(6, 3)])
  play_until(edit state, 1.0)
  state.raise_mirror()
  play_until(edit state, 2.99)
  expect awake(state) == [true, false, false] and not state.haunt.husks.any(it => it.is_reaching)
  play_until(edit state, 3.0)
  expect state.haunt.husks.map(it => it.is_reaching) == [true, false, false]
}

fn marks(state: Game) -> List<Cell?> { state.haunt.husks.map(it => it.last_watched?.cell) }

test "it's marked where it was last watched, until that cell is watched without it" {
  var state = chase()
  play_until(edit state, 1.6)
  expect marks(state) == [none]
  state.turn_around()
  play_until(edit state, 3.0)
  left_at = look_away(edit state)
  play_until(edit state, left_at + 0.7)
  expect places(state) == [in_corridor('D')] and marks(state) == [in_corridor('C')]

  // This scarecrow sees C, but not D.
  world = field.staged(corridor(), state.field.player, [standing(in_corridor('C'), west)])
  var later = state.haunt
  _ = later.advance(world, 3, state.seconds)
  _ = later.advance(state.field, 3, state.seconds)
  expect later.husks[0].last_watched is none
}

test "a mark lasts for 25 seconds, and only a Husk that's been watched has one" {
  world = field.staged(corridor(), standing(cell(2, 6), west), [])
  var state = game.staged(world, Haunt.in_corners(7), [cell(3, 0), cell(0, 3), cell(6, 3)])
  state.turn_around()
  play_until(edit state, 1.0)
  seen_at = state.haunt.husks[2].last_watched?.seconds else panic("she began by facing it")
  play_until(edit state, seen_at + 24.99)
  expect marks(state) == [none, none, cell(0, 6)]
  play_until(edit state, seen_at + 25.01)
  expect marks(state) == [none, none, none]
}

fn is_warned(state: Game) -> Bool { state.haunt.is_stalking(state.field) }

test "she's warned from three steps away, until she looks at it" {
  var state = chase()
  play_until(edit state, 0.69)
  expect not is_warned(state)
  play_until(edit state, 0.7)
  expect is_warned(state)
  state.turn_around()
  play_until(edit state, 1.3)
  expect not is_warned(state)
}

test "there's no warning of one in the next cell that's asleep, held or behind a hedge" {
  by_a_corner = field.staged(corridor(), standing(cell(1, 0), east), [])
  expect loose_in([cell(0, 0)]).is_stalking(by_a_corner)
  expect not Haunt.in_corners(7).is_stalking(by_a_corner)
  expect not loose_in([cell(0, 0)])
    .is_stalking(field.staged(corridor(), by_a_corner.player, [standing(cell(4, 0), west)]))
  expect not loose_in([cell(6, 2)])
    .is_stalking(field.staged(corridor(), standing(cell(6, 3), 0.0), []))
}
