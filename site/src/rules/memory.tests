import ./sketches { cell, small_maze }

test "a change surprises her once, and only when she sees it" {
  (dead_end, other) = (cell(1, 1).edge(:north), cell(1, 1).edge(:west))
  var memory = Memory {}, layout = small_maze().plan
  expect memory.take_in(layout, Set.of([dead_end]), 1.0).is_empty()

  layout.hedges.swap_remove(dead_end)
  expect memory.take_in(layout, Set.of([other]), 2.0).is_empty()
  expect memory.glimpses.get(dead_end) == Glimpse { is_hedge: true, seen_at: 1.0 }
  expect memory.take_in(layout, Set.of([dead_end, other]), 3.0) == [dead_end]
  expect memory.take_in(layout, Set.of([dead_end]), 4.0).is_empty()
}
