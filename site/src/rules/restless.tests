import ./planting
import ./sketches { cell, small_maze }

test "a shift is proposed whenever there is one, and it's always allowed" (seed: u32) {
  var rng = random.new(seed)
  planted = planting.plant(4, edit rng)
  watched = Set.of(rng.sample(grid.edges(4), rng.below(40)))
  hidden = grid.edges(4).filter(edge => not watched.has(edge))
  if propose(planted.plan, watched, Memory {}, 0.0, edit rng) is some(shift) {
    expect hidden.has(shift.opened) and hidden.has(shift.closed)
    expect planted.shifted(shift) is not none
  } else {
    expect hidden.all(
      opened => hidden.all(closed => planted.shifted(Shift { opened, closed }) is none)
    )
  }
}

// Counts how many of 200 proposals open a dead end that she saw at the start.
fn openings_after(seconds: F64) -> Int {
  var rng = random.new(1), recalled = Memory {}
  layout = planting.plant(7, edit rng).plan
  dead_end = grid.edges(7)
      .first_where(edge => layout.hedges.has(edge) and is_dead_end(layout, edge))
    else panic("every maze has a dead end")
  _ = recalled.take_in(layout, Set.of([dead_end]), 0.0)
  var count = 0
  for _ in 0..200 {
    if propose(layout, Set<Edge>(), recalled, seconds, edit rng)?.opened == dead_end { count += 1 }
  }

  count
}

test "a dead end that she's just seen often opens, and one from long ago seldom does" {
  expect 70 < openings_after(2.0) < 130
  expect openings_after(20.0) < 20
}

expect is_dead_end(small_maze().plan, cell(1, 1).edge(:north))

expect way_round(small_maze().plan, cell(1, 1).edge(:west))
  == [cell(0, 1).edge(:south), cell(0, 2).edge(:east), cell(1, 2).edge(:north)]
