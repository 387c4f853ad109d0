// The game that's being played. Only a var's own file can assign it, so the rest of the page can
// change this one just by playing. No claim covers the var, so keep all else out of this file.
import ./rules/game { News, Steering }
import ./rules/grid { Width }
import ./rules/outing { Outing }

// This stands in until the first game starts.
const unplayed = Outing(7, 0)

pub var outing = unplayed

pub fn start(width: Width, seed: Int, is_haunted: Bool) {
  @outing = Outing(width, seed, is_haunted: is_haunted)
}

pub fn advance(steering: Steering, seconds: F64) -> News { @outing.advance(steering, seconds) }
pub fn turn_around() { @outing.turn_around() }
pub fn raise_mirror() { @outing.raise_mirror() }
pub fn post_scarecrow() -> Bool { @outing.post_scarecrow() }
pub fn pick_up_scarecrow() -> Bool { @outing.pick_up_scarecrow() }
pub fn give_up() { @outing.give_up() }
