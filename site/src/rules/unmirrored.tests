// Games in which she never raises the mirror, as they went before there was one.
import ./game { Game, News }
import ./grid { Width }
import ./warden { Warden }

// Sums up every frame of a game's first minute in one number.
fn fingerprint(width: Width, seed: Int, is_haunted: Bool) -> Int {
  var state = Game(width, seed, is_haunted: is_haunted), mind = Warden {}, news = News {}, sum = 0
  while not state.is_over() and state.seconds < 60.0 {
    news = warden.play_frame(edit state, mind.choose(state, news))
    for number in numbers_in(state) { sum = (sum * 31 + number) % 1_000_000_007 }
  }

  sum
}

fn numbers_in(state: Game) -> List<Int> {
  world = state.field
  var numbers: List<Int> = [state.lanterns_found(), state.noticed]
  for pose in world.scarecrows + [world.player] { numbers.extend([Int(pose.at.x), pose.at.y]) }
  for at, edge in grid.edges(world.maze.plan.width) {
    if world.maze.plan.is_hedge(edge) { numbers.push(at) }
    if state.memory.has_seen_since(edge, state.seconds) { numbers.push(1_000 + at) }
  }

  for husk in state.haunt.husks {
    numbers.extend([Int(husk.cell.column), husk.cell.row, if husk.is_reaching { 1 } else { 0 }])
  }

  numbers
}

test "a game in which she never raises the mirror plays as it did before there was one" {
  set_time_limit(2m)
  expect [5, 7, 11].map(width => fingerprint(width, 1, false))
    == [789_301_681, 443_808_920, 614_640_758]
  expect [5, 7, 11].map(width => fingerprint(width, 1, true)) == [680_527_075, 107_690, 332_193_964]
}
