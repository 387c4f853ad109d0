import widgets/toasts

import ./commands
import ./controls { DragArea }
import ./first_person { FirstPerson }
import ./hud { Hud }

fn press_key(event: KeyEvent) {
  controls.hold_key(event)
  commands.press(event)
}

view Page() {
  <main class="dark" on.keydown={press_key(event)} on.keyup={controls.release_key(event)}>
    <FirstPerson/>
    <DragArea/>
    <Hud/>
    <toasts.ToastList/>
  </main>
}
