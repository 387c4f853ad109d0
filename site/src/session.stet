// The game that's being played.
import router
import widgets/toasts

import ./controls
import ./rules/game { Game }

pub var current = Game(7, first_seed())

// An address such as /?maze=12 always starts with the same maze.
fn first_seed() -> Int { router.query("maze")?.to_int() else Random.below(100_000) }

pub fn advance(seconds: F64) { _ = @current.advance(controls.steering(), seconds) }

pub fn turn_around() { @current.turn_around() }

pub fn post_scarecrow() {
  if not @current.post_scarecrow() {
    toasts.show("Both scarecrows are posted. Walk up to one to take it back.")
  }
}

pub fn pick_up_scarecrow() {
  if not @current.pick_up_scarecrow() { toasts.show("There’s no scarecrow within reach.") }
}
