import ./controls { DragArea }
import ./first_person { FirstPerson }

view Page() {
  <main class="dark" on.keydown={controls.hold_key(event)} on.keyup={controls.release_key(event)}>
    <FirstPerson/>
    <DragArea/>
  </main>
}
