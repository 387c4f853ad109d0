// A game together with its film. The page can only play the game through this, so the two can't get
// out of step.
import ./film { Film }
import ./game { Game, News, Steering }
import ./grid { Width }

pub type Outing { pub readonly game: Game, pub readonly film: Film }

pub fn Outing.new(width: Width, seed: Int) -> Outing {
  state = Game(width, seed)
  Outing { film: Film(state), game: state }
}

pub fn Outing.advance(edit self, steering: Steering, elapsed: F64) -> News {
  news = @game.advance(steering, elapsed)
  @film.record(@game, news.shift)
  news
}

pub fn Outing.post_scarecrow(edit self) -> Bool { @game.post_scarecrow() }
pub fn Outing.pick_up_scarecrow(edit self) -> Bool { @game.pick_up_scarecrow() }
pub fn Outing.turn_around(edit self) { @game.turn_around() }
