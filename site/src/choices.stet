// Which game she plays: the size and the switch on the title, and the number of the maze.
import router

import ./rules/grid { Width }

pub table Acreage | label: Str | width: Width {
  patch           | "Patch"    | 5
  field           | "Field"    | 7
  farm            | "Farm"     | 11
}

pub var acreage = Acreage.field
pub var is_haunted = false

// An address such as /?maze=12 chooses the first maze, so that two people can try the same one.
pub var seed = router.query("maze")?.to_int() else random_seed()

fn random_seed() -> Int { Random.below(1_000_000) }

pub fn choose(size: Acreage) { @acreage = size }
pub fn set_haunted(is_on: Bool) { @is_haunted = is_on }
pub fn draw_a_new_maze() { @seed = random_seed() }
