test "a new maze has no loops, and is open ahead of the gate" (seed: u32) {
  width: Width = each(5, 7, 11)
  var rng = random.new(seed)
  layout = plant(width, edit rng).plan

  // A connected maze has no loops if it has one gap fewer than it has cells.
  expect grid.edges(width).count(edge => not layout.is_hedge(edge)) == width * width - 1
  expect layout.through(layout.gate_cell(), :north) is not none
}

test "the three lanterns are in different cells, away from the gate's row" (seed: u32) {
  var rng = random.new(seed)
  lanterns = lantern_cells(5, edit rng)
  expect Set.of(lanterns).size == 3
  expect lanterns.all(cell => cell.column < 5 and cell.row < 4)
}
