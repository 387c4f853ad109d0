import ./autopilot
import ./outing { Outing }

test "the film has the true maze at every moment, and the true gazes at every move" {
  var played = Outing(5, each(1, 2)), history = List<(Game, Bool)>()
  while played.game.seconds < 8.0 {
    if history.size == 200 { _ = played.post_scarecrow() }
    shift = played.advance(autopilot.steer(played.game), 1.0 / 60.0).shift
    history.push((played.game, shift is not none))
  }

  recording = played.film
  var moves = 0, last_move = 0.0
  for (then, has_shifted) in history {
    frame = recording.frames[recording.index_at(then.seconds)]
    expect frame.plan.value == then.field.maze.plan
    expect frame.player.at.distance_to(then.field.player.at) < 0.07
    if has_shifted {
      expect frame.player == then.field.player and frame.scarecrows == then.field.scarecrows
      expect recording.move_after(last_move) == then.seconds
      expect recording.move_before(then.seconds) == last_move
      moves += 1
      last_move = then.seconds
    }

    expect recording.moves_by(then.seconds).size == moves
  }

  expect moves > 4 and recording.move_after(last_move) == recording.length()
}

test "a fast screen doesn't make the film any longer" {
  var played = Outing(5, 1)
  for _ in 0..240 { _ = played.advance(game.Steering {}, 1.0 / 240.0) }
  expect 24 <= played.film.frames.size <= 27
}

test "a game that's given up at once still has a frame to show" {
  recording = Film(Game(5, 1))
  expect recording.length() == 0.0 and recording.index_at(each(-1.0, 0.0, 9.0)) == 0
}

test "a post in the very instant of a move is at the film's end, and the move still counts" {
  var played = Outing(5, 1)
  while played.advance(game.Steering {}, 0.1).shift is none {}
  expect played.post_scarecrow()
  played.give_up()

  recording = played.film
  expect recording.length() == played.game.seconds
  expect recording.frames[recording.index_at(recording.length())].scarecrows.size == 1
  expect recording.moves_by(recording.length()).size == 1
}

test "each step of a Husk has a frame of its own, and the film ends on the catch" {
  var played = Outing(5, each(1, 2), is_haunted: true), steps = 0
  while not played.game.is_over() and played.game.seconds < 60.0 {
    // After the first lantern, she stands still.
    steering = if played.game.lanterns_found() == 0 {
      autopilot.steer(played.game)
    } else {
      game.Steering {}
    }

    has_stepped = not played.advance(steering, 1.0 / 60.0).footsteps.is_empty()
    if has_stepped { steps += 1 }
    if has_stepped or played.game.is_caught() {
      (frame, state) = (played.film.last_frame(), played.game)
      expect (frame.seconds, frame.player, frame.haunt)
        == (state.seconds, state.field.player, state.haunt)
    }
  }

  expect played.game.is_caught() and steps > 1
}
