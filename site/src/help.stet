// How to play, and the pause dialog that explains it.
import widgets/dialog
import widgets/shortcuts

import ./choices
import ./commands { SoundButton }
import ./session

pub view HowToMove() {
  <p class="how with-keys">"Walk with the arrow keys or W A S D, or by dragging."</p>
  <p class="how with-touch">"Drag up or down to walk, and sideways to turn."</p>
}

// No key gets out of a dialog to the page's own handler.
fn press_key(event: KeyEvent) {
  commands.press(event)

  // The Escape that opened the dialog may still be held, and the browser would close it on a
  // repeat.
  if event.key == "Escape" and event.repeat { event.prevent_default() }
}

pub view PauseDialog() {
  <dialog.Dialog
    class="pause"
    aria-label="Paused"
    on.close={session.resume()}
    on.keydown={press_key(event)}
  >
    <h2>"The corn is waiting"</h2>
    <ul>
      <li><b>"At a dead end, turn your back."</b> " It may be open when you look again."</li>
      <li><b>"Walk backward"</b> " to keep a good corridor where it is."</li>
      <li><b>"Post a scarecrow"</b> " to hold all that it faces, such as your way home."</li>
      <li>
        <b>"Raise your mirror"</b>
        " for two seconds, to see what’s behind you and hold it still. It’s then misted for five."
      </li>
      <li><b>"Follow the sparks"</b> " over the corn. They rise from the lost lanterns."</li>
      if choices.is_haunted {
        <li>
          <b>"Look at a Husk"</b>
          " to hold it, and walk backward to get away. Post a scarecrow facing it, and you can turn your back."
        </li>
      }
    </ul>
    <HowToMove/>
    <div class="with-keys"><shortcuts.Sheet commands={commands.all}/></div>
    <footer>
      <SoundButton/>
      <button class="glass" on.click={session.give_up()}>"Give up and see the replay"</button>
      <button class="primary" autofocus on.click={session.resume()}>"Keep walking"</button>
    </footer>
  </dialog.Dialog>
}
