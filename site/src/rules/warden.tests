// A player for haunted games, who guards herself with the scarecrows. She goes only by what she
// sees and hears, and presses whole keys.
import math { pi, tau }

import ./autopilot
import ./field { Pose }
import ./game { Game, News, Steering }
import ./grid { Cell }
import ./vector { Vector }
import ./watch { Watch }

// `threat` is a cell beside hers in which she has heard a step, or last saw a Husk.
pub data Warden { uses_scarecrows: Bool = true, threat: Cell? = none }

pub data Choice {
  steering: Steering = Steering {},
  posts: Bool = false,
  turns_around: Bool = false,
}

// `news` is from the last frame.
pub fn Warden.choose(edit self, state: Game, news: News) -> Choice {
  player = state.field.player
  here = player.at.cell()
  in_view = Watch(state.field.maze.plan, [player.gaze()])
  unfrosted = unfrosted_in_view(state)
  if @threat is some(cell) and (in_view.covers(cell) or cell.steps_to(here) > 1) { @threat = none }
  for cell in unfrosted + news.footsteps {
    if cell.steps_to(here) <= 1 and (@threat is none or not in_view.covers(cell)) { @threat = cell }
  }

  if @threat is some(cell) and not in_view.covers(cell) {
    error = angle_to(player, cell)
    return if error.abs() > 2.0 { Choice { turns_around: true } } else { turn_by(error) }
  }

  if @uses_scarecrows and state.field.carried() > 0 and unfrosted.first() is some(cell) {
    var posted = state
    if posted.post_scarecrow() and not unfrosted_in_view(posted).has(cell) {
      return Choice { posts: true }
    }
  }

  Choice { steering: autopilot.steer(state) }
}

fn turn_by(angle: F64) -> Choice { Choice { steering: Steering { turn: angle.sign() } } }

fn angle_to(player: Pose, cell: Cell) -> F64 {
  toward = Vector.middle_of(cell) - Vector.of_point(player.at)
  (toward.heading() - player.heading + pi).floor_mod(tau) - pi
}

// The cells of the awake Husks that she can see, and that no scarecrow holds.
fn unfrosted_in_view(state: Game) -> List<Cell> {
  in_view = Watch(state.field.maze.plan, [state.field.player.gaze()])
  frosted = state.field.watchers().cells_watched_by(:scarecrows)
  state.haunt.husks
    .filter(it => it.is_awake() and in_view.covers(it.cell) and not frosted.covers(it.cell))
    .map(it => it.cell)
}

pub fn play_frame(edit state: Game, choice: Choice) -> News {
  if choice.posts { _ = state.post_scarecrow() }
  if choice.turns_around { state.turn_around() }
  state.advance(choice.steering, game.longest_frame)
}

// She has two minutes.
pub fn play_out(take state: Game, uses_scarecrows: Bool = true) -> Game {
  var player = Warden { uses_scarecrows }, news = News {}
  while not state.is_over() and state.seconds < 120.0 {
    news = play_frame(edit state, player.choose(state, news))
  }

  state
}

test "with the scarecrows she wins haunted games in every size, which she can't without them" {
  (width, seed) = each((5, 1), (5, 14), (5, 16), (7, 5), (7, 7), (7, 15), (11, 0), (11, 1), (11, 3))
  start = Game(width, seed, is_haunted: true)
  expect play_out(start).is_won and not play_out(start, uses_scarecrows: false).is_won
}
