import ./rules/game { Steering }

test "backing into the locked gate gets an explanation" {
  var state = Game(5, 1)
  expect fitting(state, News {}) == [:welcome]
  for _ in 0..5 { _ = state.advance(Steering { walk: -1.0 }, 0.1) }
  expect fitting(state, News {}) == [:welcome, :locked_gate]
}

test "a surprise is described by what's there now" {
  state = Game(5, 1)
  gate_cell = state.field.maze.plan.gate_cell()
  expect fitting(state, News { surprises: [gate_cell.edge(:north)] }) == [:welcome, :hedge_gone]
  expect fitting(state, News { surprises: [gate_cell.edge(:south)] }) == [:welcome, :hedge_grown]
}

test "a tip waits until the last remark has been read, and is given once" {
  var state = Game(5, 1), narrator = Narrator {}
  surprise = News { surprises: [state.field.maze.plan.gate()] }
  expect narrator.remark(state, surprise) == :welcome
  expect narrator.remark(state, surprise) is none
  for _ in 0..31 { _ = state.advance(Steering {}, 0.1) }
  expect narrator.remark(state, surprise) == :hedge_grown
  for _ in 0..31 { _ = state.advance(Steering {}, 0.1) }
  expect narrator.remark(state, surprise) is none
}
