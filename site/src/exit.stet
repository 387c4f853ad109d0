// The ways out of the replay. A win or a catch can put one under a finger that was meant for the
// game, so a press counts only if it went down once she'd had time to see that the game was over.
import browser

import ./current
import ./session

const milliseconds_to_notice = 1_000.0

pub table Destination | label: Str {
  title               | "New maze"
  same_maze           | "Same maze again"
}

pub view Exit(to: Destination, ...button) {
  // These are on the clock of an event's `time_stamp`, which a busy page doesn't make late.
  var opens_at = window.performance.now()
    + if current.outing.game.is_over() { milliseconds_to_notice } else { 0.0 }
  var pointer_down_at: F64? = none

  // A key that's stopped here makes no click, however long it's held.
  fn stop_early_key(event: KeyEvent) {
    if event.key is " " | "Enter" and (event.repeat or event.time_stamp < @opens_at) {
      event.prevent_default()
    }
  }

  // A click that has no count comes from no pointer.
  fn leave(click: PointerEvent) {
    pressed_at = if click.click_count == 0 {
      click.time_stamp
    } else {
      @pointer_down_at else return
    }

    if pressed_at < @opens_at { return }
    match to {
      :title => session.leave()
      :same_maze => session.start()
    }
  }

  <button
    on.pointerdown={@pointer_down_at = event.time_stamp}
    on.keydown={stop_early_key(event)}
    on.click={leave(event)}
    ...
  >
    {to.label}
  </button>
}
