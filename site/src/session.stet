// Which screen is showing, and what the page does as a game goes on.
import ./captions
import ./choices
import ./controls
import ./current
import ./dread { Dread }
import ./records
import ./rules/game { News }
import ./sound

pub type Phase = title | walking | paused | replay

pub var phase = Phase.title
pub var is_record = false
pub var warning = Dread {}

// However she comes to the replay, it ends just where her game did.
tested claim if @phase == :replay {
  (end, state) = (current.outing.film.last_frame(), current.outing.game)
  end.seconds == state.seconds
    and end.plan.value == state.field.maze.plan
    and end.player == state.field.player
    and end.is_mirror_up == state.field.is_mirror_up
    and end.scarecrows == state.field.scarecrows
    and end.lost_lanterns == state.lost_lanterns
    and end.haunt == state.haunt
}

pub fn start() {
  current.start(choices.acreage.width, choices.seed, choices.is_haunted)
  @is_record = false
  @warning = Dread {}
  captions.start_afresh()
  sound.wake()
  switch_to(:walking)
}

pub fn give_up() {
  current.give_up()
  switch_to(:replay)
}

pub fn leave() {
  choices.draw_a_new_maze()
  switch_to(:title)
}

pub fn pause() {
  if @phase == :walking { switch_to(:paused) }
}

pub fn resume() {
  if @phase == :paused { switch_to(:walking) }
}

// A key that's let go on another screen or in another window may never be reported.
fn switch_to(next: Phase) {
  controls.release_all()
  @phase = next
}

task pause_when_away {
  loop {
    await Window.wait_for(["blur", "visibilitychange"])
    pause()
  }
}

pub fn advance(seconds: F64) {
  if @phase != :walking { return }
  news = current.advance(controls.steering(), seconds)
  announce(news)
  if current.outing.game.is_won { win() }
  if current.outing.game.is_caught() { switch_to(:replay) }
}

fn announce(news: News) {
  state = current.outing.game
  if news.shift is some(shift) {
    sound.rustle(state.field.player, shift.opened)
    sound.rustle(state.field.player, shift.closed)
  }

  for cell in news.footsteps { sound.footstep(state.field.player, cell) }
  if @warning.feel(state.haunt.is_stalking(state.field), state.seconds) { sound.heartbeat() }
  if news.found_lantern { sound.chime(state.lanterns_found()) }
  captions.narrate(state, news)
}

fn win() {
  sound.chime(game.lantern_count + 1)
  @is_record = records.submit(choices.acreage, choices.is_haunted, current.outing.game.seconds)
  switch_to(:replay)
}

pub fn turn_around() { current.turn_around() }
pub fn raise_mirror() { current.raise_mirror() }

pub fn post_scarecrow() {
  if current.post_scarecrow() { sound.plant() } else { captions.show(:none_carried) }
}

pub fn pick_up_scarecrow() {
  if current.pick_up_scarecrow() { sound.uproot() } else { captions.show(:none_in_reach) }
}
