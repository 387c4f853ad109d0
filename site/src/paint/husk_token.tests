import test_tabs { BrowserTab, TestColor, css, wait }

import ../fit { expect_the_replay_to_fit }
import ../pilot { one_cell_behind, two_cells_behind, wait_by_a_lantern }
import ../rules/warden { Choice }
import ../visits { color_on, give_up, picture }

with test_tabs

const map = css(".map canvas")

// This reads a leaf that's clear of the face, and of anyone who stands in the middle of the cell.
fn look_on(tab: BrowserTab, canvas: Str, cell: Cell) -> Look? {
  pixel = color_on(tab, canvas, 5, Vector.middle_of(cell) - Vector { y: 0.21 })
  Look.all.first_where(look => look.color == "#{pixel.r.hex(2)}{pixel.g.hex(2)}{pixel.b.hex(2)}")
}

fn is_red(pixel: TestColor) -> Bool { pixel.a > 120 and pixel.r > 240 and pixel.g < 80 }

fn has_trace(tab: BrowserTab, cell: Cell) -> Bool {
  is_red(color_on(tab, map, 5, Vector.middle_of(cell) - Vector { y: 0.35 }))
}

test "the map shows a Husk while it's watched, and then marks that cell and no other" {
  set_time_limit(5m)
  var player = wait_by_a_lantern()
  tab = player.tab
  player.stand_until(7.2)
  for cell in player.model.haunt.cells() {
    expect look_on(tab, map, cell) is none and not has_trace(tab, cell)
  }

  _ = player.play_choice(Choice { turns_around: true })
  player.stand_until(8.5)
  expect look_on(tab, map, two_cells_behind) == :held and not has_trace(tab, two_cells_behind)

  _ = player.play_choice(Choice { turns_around: true })
  player.stand_until(9.6)
  expect player.model.haunt.cells()[0] == one_cell_behind
  expect look_on(tab, map, two_cells_behind) is none and has_trace(tab, two_cells_behind)
  expect look_on(tab, map, one_cell_behind) is none and not has_trace(tab, one_cell_behind)
}

test "the map shows a Husk that a scarecrow holds behind her back" {
  set_time_limit(5m)
  var player = wait_by_a_lantern()
  player.stand_until(7.1)
  _ = player.play_choice(Choice { turns_around: true })
  player.stand_until(7.7)
  _ = player.play_choice(Choice { posts: true, turns_around: true })
  player.stand_until(10.0)
  expect look_on(player.tab, map, two_cells_behind) == :held
}

const replay = css(".replay canvas")

fn is_ringed(tab: BrowserTab, cell: Cell) -> Bool {
  color_on(tab, replay, 5, Vector.middle_of(cell) + Vector { x: 0.45 }).b > 240
}

fn seek(tab: BrowserTab, seconds: F64) {
  tab.type("Time in the replay", "{seconds.round_to(2)}")
  wait(250ms)
}

test "the replay shows each Husk as asleep, held or loose, and rings the one that caught her" {
  set_time_limit(5m)
  var player = wait_by_a_lantern()
  (tab, corners) = (player.tab, player.model.haunt.cells())
  for seconds in [7.2, 8.5] {
    player.stand_until(seconds)
    _ = player.play_choice(Choice { turns_around: true })
  }

  while not player.model.is_caught() { _ = player.play_choice(Choice {}) }
  expect tab.texts(css(".legend .husk"))
    == ["Husk, asleep", "Husk, held", "Husk, loose", "It caught you"]
  for (width, height) in [(320, 568), (568, 320), (740, 360), (1_000, 620)] {
    expect_the_replay_to_fit(tab, width, height)
  }

  seek(tab, 4.25)
  expect corners.all(cell => look_on(tab, replay, cell) == :asleep)
  seek(tab, 4.35)
  expect corners.filter_map(cell => look_on(tab, replay, cell)) == [:loose, :asleep, :asleep]
  seek(tab, 8.0)
  expect look_on(tab, replay, two_cells_behind) == :held
    and look_on(tab, replay, corners[0]) is none
  seek(tab, player.model.seconds - 0.05)
  expect look_on(tab, replay, one_cell_behind) == :loose and not is_ringed(tab, one_cell_behind)

  tab.press_in("Time in the replay", "end")
  wait(250ms)
  expect player.model.haunt.cells().filter(cell => is_ringed(tab, cell)) == [one_cell_behind]
  expect color_on(tab, replay, 5, Vector.of_point(player.model.field.player.at)).b == 255
}

// How red the ground is in the cell that's right behind her. Her gaze reddens it.
fn warmth_behind(tab: BrowserTab, canvas: Str) -> Int {
  color_on(tab, canvas, 5, Vector.middle_of(one_cell_behind) + Vector { x: -0.2, y: 0.15 }).r
}

// How red the north hedge of `two_cells_behind` is in the replay, where her gaze turns it from
// green to gold.
fn warmth_of_hedge(tab: BrowserTab) -> Int {
  color_on(
    tab,
    replay,
    5,
    Vector.of_edge(two_cells_behind.edge(:north)) + Vector { x: 0.05, y: 0.05 },
  ).r
}

test "the map and the replay show her mirror's gaze and the Husk that it holds, while it's up" {
  set_time_limit(5m)
  var player = wait_by_a_lantern()
  tab = player.tab
  player.stand_until(7.2)
  expect warmth_behind(tab, map) == 0 and tab.name_of(picture).ends_with("near, and unwatched.")
  tab.press("q")
  player.model.raise_mirror()
  player.stand_until(9.1)
  expect look_on(tab, map, two_cells_behind) == :held and warmth_behind(tab, map) > 200
  expect tab.name_of(picture).ends_with("A Husk is in sight.")
  player.stand_until(9.5)
  expect has_trace(tab, two_cells_behind) and warmth_behind(tab, map) == 0

  give_up(tab)
  seek(tab, 9.35)
  expect look_on(tab, replay, two_cells_behind) == :loose
  (ground, hedge) = (warmth_behind(tab, replay), warmth_of_hedge(tab))
  seek(tab, 9.15)
  expect look_on(tab, replay, two_cells_behind) == :held
  expect warmth_behind(tab, replay) > ground + 40 and warmth_of_hedge(tab) > hedge + 40
}
