import test_tabs { BrowserTab, TestColor, css }

import ../pilot { cell_c, cell_d, wait_by_a_lantern }
import ../rules/warden { Choice }
import ../visits { color_on }

with test_tabs

const map = css(".map canvas")

// This reads a leaf that's clear of the face, and of anyone who stands in the middle of the cell.
fn look_on(tab: BrowserTab, canvas: Str, cell: Cell) -> Look? {
  pixel = color_on(tab, canvas, 5, Vector.middle_of(cell) - Vector { y: 0.21 })
  Look.all.first_where(look => look.color == "#{pixel.r.hex(2)}{pixel.g.hex(2)}{pixel.b.hex(2)}")
}

fn is_red(pixel: TestColor) -> Bool { pixel.a > 120 and pixel.r > 240 and pixel.g < 80 }

fn has_trace(tab: BrowserTab, cell: Cell) -> Bool {
  is_red(color_on(tab, map, 5, Vector.middle_of(cell) - Vector { y: 0.35 }))
}

test "the map shows a Husk while it's watched, and then marks that cell and no other" {
  set_time_limit(5m)
  var player = wait_by_a_lantern()
  tab = player.tab
  player.stand_until(7.2)
  for cell in player.model.haunt.cells() {
    expect look_on(tab, map, cell) is none and not has_trace(tab, cell)
  }

  _ = player.play_choice(Choice { turns_around: true })
  player.stand_until(8.5)
  expect look_on(tab, map, cell_c) == :held and not has_trace(tab, cell_c)

  _ = player.play_choice(Choice { turns_around: true })
  player.stand_until(9.6)
  expect player.model.haunt.cells()[0] == cell_d
  expect look_on(tab, map, cell_c) is none and has_trace(tab, cell_c)
  expect look_on(tab, map, cell_d) is none and not has_trace(tab, cell_d)
}

test "the map shows a Husk that a scarecrow holds behind her back" {
  set_time_limit(5m)
  var player = wait_by_a_lantern()
  player.stand_until(7.1)
  _ = player.play_choice(Choice { turns_around: true })
  player.stand_until(7.7)
  _ = player.play_choice(Choice { posts: true, turns_around: true })
  player.stand_until(10.0)
  expect look_on(player.tab, map, cell_c) == :held
}
