// A game together with its film. They only change as one, so they can't get out of step.
import ./field { can_pick_one_up, is_one_picked_up, is_one_posted }
import ./film { Film }
import ./game { Game, News, Steering }
import ./grid { Width }

pub type Outing { pub readonly game: Game, pub readonly film: Film }
  // The film misses no change of the maze or step of a Husk, and is never 0.04 seconds behind.
  claim identical(@film.last_frame().plan.value, @game.field.maze.plan)
  claim @film.last_frame().haunt.cells() == @game.haunt.cells()
  claim @film.length() <= @game.seconds and not (@game.seconds - @film.length() >= 0.04)
  claim every method { is_faithful(old @film, @film, @game) }
  // No method can get round the game's rules by swapping in another game.
  claim every method except [advance] { identical(@game.field.maze, old @game.field.maze) }
  claim every method except [post_scarecrow, pick_up_scarecrow] {
    identical(@game.field.scarecrows, old @game.field.scarecrows)
  }

// Nothing that was on the film has changed, and all that it may have gained is one true frame.
spec fn is_faithful(before: Film, after: Film, state: Game) -> Bool {
  identical(after, before)
    or (after.last_frame().shows(state)
      and identical(after.frames, before.frames + [after.last_frame()]))
}

pub fn Outing.new(width: Width, seed: Int, is_haunted: Bool = false) -> Outing {
  claim identical(result.game, Game(width, seed, is_haunted: is_haunted))
  claim result.film.frames.size == 1 and result.film.last_frame().shows(result.game)

  state = Game(width, seed, is_haunted: is_haunted)
  Outing { film: Film(state), game: state }
}

// This is `Game.advance` in a form that a claim can call.
fn after_frame(state: Game, steering: Steering, elapsed: F64) -> Game {
  var next = state
  _ = next.advance(steering, elapsed)
  next
}

pub fn Outing.advance(edit self, steering: Steering, elapsed: F64) -> News {
  claim identical(@game, after_frame(old @game, steering, elapsed))
  claim if @game.is_over() { @film.last_frame().shows(@game) }

  news = @game.advance(steering, elapsed)
  @film.record(@game, news.shift)
  news
}

pub fn Outing.post_scarecrow(edit self) -> Bool {
  claim result == (old @game.field.scarecrows.size < 2)
  claim if result { is_one_posted(old @game.field, @game.field) } else { identical(self, old self) }

  @game.post_scarecrow()
}

pub fn Outing.pick_up_scarecrow(edit self) -> Bool {
  claim result == can_pick_one_up(old @game.field)
  claim if result {
    is_one_picked_up(old @game.field, @game.field)
  } else {
    identical(self, old self)
  }

  @game.pick_up_scarecrow()
}

pub fn Outing.turn_around(edit self) { @game.turn_around() }
pub fn Outing.raise_mirror(edit self) { @game.raise_mirror() }

// The film ends on the game just as she leaves it. This takes no time, and moves no hedge.
pub fn Outing.give_up(edit self) {
  claim @film.last_frame().shows(@game)
  claim identical(@game, old @game) and identical(@film.moves, old @film.moves)

  @film.add_frame(@game)
}
