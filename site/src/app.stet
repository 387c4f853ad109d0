// A first-person maze that rearranges itself wherever nobody is looking.
import widgets/toasts

import ./commands
import ./controls { DragArea }
import ./first_person { FirstPerson }
import ./help { PauseDialog }
import ./hud { Hud }
import ./replay { Replay }
import ./session
import ./title { Title }

fn press_key(event: KeyEvent) {
  if session.phase != :walking { return }
  controls.hold_key(event)
  commands.press(event)
}

view Page() {
  <main
    class="dark"
    class.walking={session.phase == :walking}
    on.keydown={press_key(event)}
    on.keyup={controls.release_key(event)}
  >
    <FirstPerson/>
    match session.phase {
      :title => <Title/>
      :replay => <Replay/>
      :walking | :paused => {
        <DragArea/>
        <Hud/>
      }
    }
    if session.phase == :paused { <PauseDialog/> }
    <toasts.ToastList/>
  </main>
}
