import ./rules/autopilot
import ./rules/game { Steering }
import ./rules/warden { Warden }

test "backing into the locked gate gets an explanation" {
  var state = Game(5, 1)
  expect fitting(state, News {}) == [:welcome]
  for _ in 0..5 { _ = state.advance(Steering { walk: -1.0 }, 0.1) }
  expect fitting(state, News {}) == [:welcome, :locked_gate]
}

test "a surprise is described by what's there now" {
  state = Game(5, 1)
  gate_cell = state.field.maze.plan.gate_cell()
  expect fitting(state, News { surprises: [gate_cell.edge(:north)] }) == [:welcome, :hedge_gone]
  expect fitting(state, News { surprises: [gate_cell.edge(:south)] }) == [:welcome, :hedge_grown]
}

test "a tip waits until the last remark has been read, and is given once" {
  var state = Game(5, 1), narrator = Narrator {}
  surprise = News { surprises: [state.field.maze.plan.gate()] }
  expect narrator.remark(state, surprise) == :welcome
  expect narrator.remark(state, surprise) is none
  for _ in 0..31 { _ = state.advance(Steering {}, 0.1) }
  expect narrator.remark(state, surprise) == :hedge_grown
  for _ in 0..31 { _ = state.advance(Steering {}, 0.1) }
  expect narrator.remark(state, surprise) is none
}

test "each waking is told in its own frame, and she's taught what to do" {
  var state = Game(7, 5, is_haunted: true), narrator = Narrator {}, mind = Warden {}, news = News {}
  while not state.is_over() {
    news = warden.play_frame(edit state, mind.choose(state, news))
    _ = narrator.remark(state, news)
    expect [Remark.first_waking, :second_waking, :last_waking].map(it => narrator.said.has(it))
      == state.haunt.husks.map(it => it.is_awake())
  }

  expect [Remark.last_waking, :back_away, :post_a_guard].all(it => narrator.said.has(it))
}

test "no other remark cuts a waking short" {
  var state = Game(5, 21, is_haunted: true), narrator = Narrator {}, later = List<Remark>()
  while narrator.remark(state, News {}) != :first_waking {
    _ = state.advance(autopilot.steer(state), 0.1)
  }

  expect state.post_scarecrow()
  for frame in 1..=31 {
    _ = state.advance(Steering {}, 0.1)
    if narrator.remark(state, News {}) is some(remark) { later.push(remark) }
    if frame < 30 { expect later.is_empty() }
  }

  expect later == [:frost]
}

test "an unhaunted game never speaks of a Husk" {
  var state = Game(5, 4)
  while not state.is_won {
    news = state.advance(autopilot.steer(state), 0.1)
    expect not fitting(state, news).any(it => it.text.contains("Husk"))
  }
}
