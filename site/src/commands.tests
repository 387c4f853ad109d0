import test_tabs { BrowserTab, css, role, wait }

import ./presses { Press, press_button }
import ./visits { enter_maze, picture }

with test_tabs

// All that a command can change.
data Effects {
  carried: Int = 2,
  faces_south: Bool = false,
  has_used_mirror: Bool = false,
  is_muted: Bool = false,
  is_paused: Bool = false,
}

fn effects(tab: BrowserTab) -> Effects {
  Effects {
    carried: tab.count(css(".hud .scarecrow.on")),
    faces_south: tab.name_of(picture).contains("facing south"),
    has_used_mirror: tab.count(css(".actions [aria-label=Mirror]:disabled")) == 1,
    is_muted: tab.count(css(".switches [aria-pressed=false]")) == 1,
    is_paused: tab.count(role(:dialog)) == 1,
  }
}

// Both scarecrows are posted before a pick-up, so that a second one would show.
fn ready_for(chosen: Action) -> BrowserTab {
  tab = enter_maze()
  if chosen == :pick_up {
    for _ in 0..2 { tab.press("space") }
  }

  tab
}

table done_once(chosen: Action) -> Effects {
  :post or :pick_up => Effects { carried: 1 }
  :turn_around      => Effects { faces_south: true }
  :mirror           => Effects { has_used_mirror: true }
  :mute             => Effects { is_muted: true }
  :pause            => Effects { is_paused: true }
}

test "each command's key acts once, however long it's held" {
  set_time_limit(5m)
  command = all[each(0..all.size)]
  tab = ready_for(command.id)
  tab.key_down(command.keys)
  wait(500ms)
  for _ in 0..2 {
    tab.key_repeat(command.keys)
    wait(200ms)
    expect effects(tab) == done_once(command.id)
  }

  tab.key_up(command.keys)
  expect effects(tab) == done_once(command.id)
}

test "on a French keyboard, the Q that turns her left leaves the mirror to the key above it" {
  pressed = [
    ("KeyA", "q"), ("KeyA", "Q"), ("KeyQ", "a"), ("KeyQ", "q"), ("KeyA", "a"), ("KeyX", "q"),
  ]
  expect pressed.map(((code, key)) => as_qwerty(KeyEvent { code, key }).key)
    == ["a", "a", "q", "q", "a", "q"]
}

// What the command keys are taken for, in a layout that types these at a US keyboard's F, T, Q and
// M.
fn taken_for(typed: Str) -> List<Text> {
  keys = typed.words().list()
  List.filled_by(
    4,
    at => as_qwerty(KeyEvent { code: "Key{["F", "T", "Q", "M"][at]}", key: keys[at] }).key,
  )
}

test "in a layout without Latin letters, the keys in a US keyboard's places work" {
  typed = each(
    // Russian, and with Caps Lock
    "а е й ь",
    "А Е Й Ь",
    "ф т љ м",                       // Serbian
    "о ш , п",                       // Bulgarian
    "φ τ ; μ",                       // Greek
    "כ א / צ",                       // Hebrew
    "ب ف ض ة",                       // Arabic
    "ფ ტ ქ მ",                       // Georgian
    "\u{093f} \u{0942} \u{094c} स",  // Hindi
    "ด ะ ๆ ท",                       // Thai
    "ㄹ ㅅ ㅂ ㅡ",                   // Korean
  )
  expect taken_for(typed) == ["f", "t", "q", "m"]
}

test "in a Latin layout, a key is still what it types" {
  typed = each(
    // US, and with Caps Lock
    "f t q m",
    "F T Q M",
    "f t q ,",     // French, apart from its swap of Q and A
    "u y ' m",     // Dvorak
    "u y å m",     // Swedish Dvorak
    "t b q h",     // Colemak-DH
    "e è b q",     // Bépo
    "a ı f s",     // Turkish F
    "i m ū ā",     // Latvian
    "Dead ẹ ’ §",  // Other keys that some have
  )
  expect taken_for(typed) == typed.words().list().map(key => Text(key))
}

test "each command's button acts once, however it's pressed" {
  set_time_limit(10m)
  (command, way) =
    (all[each(0..all.size)], each(Press.mouse, Press.finger, Press.second_finger, Press.enter))
  tab = ready_for(command.id)
  press_button(tab, way, if command.id == :mute { "Sound" } else { command.label[..] })
  wait(500ms)
  expect effects(tab) == done_once(command.id)
}
