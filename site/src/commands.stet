// What she can do with one press of a key or a button.
import icons { Icon }
import unicode
import widgets/shortcuts { Command }

import ./session
import ./sound

pub type Action = post | pick_up | turn_around | mirror | mute | pause

pub const all: List<Command<Action>> = [
  Command { id: Action.post, label: "Post scarecrow", keys: "space" },
  Command { id: Action.pick_up, label: "Pick it up", keys: "f" },
  Command { id: Action.turn_around, label: "Turn around", keys: "t" },
  Command { id: Action.mirror, label: "Mirror", keys: "q" },
  Command { id: Action.mute, label: "Sound on or off", keys: "m" },
  Command { id: Action.pause, label: "Pause", keys: "escape" },
]

var listener = shortcuts.Listener()

// Unless she's walking, the other keys are left to the browser, so that Space can press a button.
live available = all.filter(command => session.phase == :walking or command.id == :mute)

// A held key counts once, so that a long press of Space doesn't post both scarecrows.
pub fn press(event: KeyEvent) {
  if @listener.press(as_qwerty(event), @available) is some(chosen) and not event.repeat {
    run(chosen)
  }
}

// A French keyboard swaps Q and A, so its Q turns her left, and mustn't raise the mirror as well.
// One without Latin letters goes by a US keyboard's places. Greek, Hebrew and Bulgarian ones have
// punctuation where Q is.
fn as_qwerty(event: KeyEvent) -> KeyEvent {
  match (event.code[..], event.key.lower_ascii()[..]) {
    ("KeyA", "q") => KeyEvent { ..event, key: "a" }
    ("KeyQ", "a" | ";" | "/" | ",") => KeyEvent { ..event, key: "q" }
    (code, typed) if is_of_another_script(typed) => KeyEvent {
      ..event,
      key: (code.strip_prefix("Key") else typed).lower_ascii(),
    }
    else => event
  }
}

fn is_of_another_script(typed: Str) -> Bool {
  for letter in typed.chars {
    if unicode.script(letter) is not (:latin | :common | :inherited) { return true }
  }

  false
}

pub fn run(chosen: Action) {
  match chosen {
    :post => session.post_scarecrow()
    :pick_up => session.pick_up_scarecrow()
    :turn_around => session.turn_around()
    :mirror => session.raise_mirror()
    :mute => sound.toggle()
    :pause => session.pause()
  }
}

// It acts as the pointer goes down, since a browser sends no click while another finger is
// steering. The press mustn't move the focus, which may just have gone to the pause dialog. A click
// that has no count comes from the keyboard.
pub view ActionButton(does: Action, children: view(), ...button) {
  <button
    type="button"
    on.pointerdown.prevent={if event.button == 0 { run(does) }}
    on.click={if event.click_count == 0 { run(does) }}
    ...
  >
    children()
  </button>
}

// This one also shows its command's label and key.
pub view LabeledButton(does: Action, children: view(), disabled: Bool = false, ...button) {
  command = all.first_where(it => it.id == does) else return

  <ActionButton does={does} class="glass" aria-label={command.label} disabled={disabled} ...>
    children()
    <span class="label">{command.label}</span>
    <shortcuts.KeyCaps keys={command.keys}/>
  </ActionButton>
}

pub view SoundButton() {
  <ActionButton
    does={:mute}
    class="glass icon sound"
    aria-label="Sound"
    aria-pressed={not sound.is_muted}
  >
    <Icon name={if sound.is_muted { icons.volume_x } else { icons.volume_2 }}/>
  </ActionButton>
}
