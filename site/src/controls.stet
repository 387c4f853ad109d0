// Turns held keys, and a dragged finger or mouse, into steering.
import browser

import ./rules/game { Steering }
import ./rules/vector { Vector }

// A drag of this many pixels is full speed.
const stick_radius = 56.0

// This much of a drag is ignored, so that it's easy to walk straight or to turn on the spot.
const dead_zone = 0.2

// A drag works like a joystick that appears where it starts.
pub data Stick { pointer: Int, center: Vector, tilt: Vector = Vector {} }

var held_keys = Set<Text>()
var stick: Stick? = none

// The codes name places on the keyboard, so WASD works in any layout.
table steering_of(code: Str) -> Steering? {
  "ArrowUp" or "KeyW"    => Steering { walk: 1.0 }
  "ArrowDown" or "KeyS"  => Steering { walk: -1.0 }
  "ArrowLeft" or "KeyA"  => Steering { turn: -1.0 }
  "ArrowRight" or "KeyD" => Steering { turn: 1.0 }
  else                   => none
}

pub fn steering() -> Steering {
  tilt = @stick?.tilt else Vector {}
  var total = Steering { walk: response(-tilt.y), turn: response(tilt.x) }
  for code in @held_keys { total += steering_of(code) else continue }
  Steering { walk: total.walk.clamp(-1.0, 1.0), turn: total.turn.clamp(-1.0, 1.0) }
}

fn response(pixels: F64) -> F64 {
  pixels.sign() * max(pixels.abs() / stick_radius - dead_zone, 0.0) / (1.0 - dead_zone)
}

pub fn hold_key(event: KeyEvent) {
  if steering_of(event.code) is none or event.ctrl or event.meta or event.alt { return }
  event.prevent_default()
  @held_keys.add(event.code)
}

pub fn release_key(event: KeyEvent) { @held_keys.swap_remove(event.code) }

pub fn release_all() {
  @held_keys = Set<Text>()
  @stick = none
}

fn grab_stick(event: PointerEvent) {
  if @stick is none and event.button == 0 {
    @stick = Stick { pointer: event.id, center: Vector { x: event.x, y: event.y } }
  }
}

fn tilt_stick(event: PointerEvent) {
  if edit @stick is some(held) and held.pointer == event.id {
    drag = Vector { x: event.x, y: event.y } - held.center
    held.tilt = drag * (stick_radius / max(drag.length(), stick_radius))
  }
}

fn release_stick(event: PointerEvent) {
  if @stick?.pointer == event.id { @stick = none }
}

// Covers the picture, and shows the joystick during a drag. A finger that lands while she's already
// steering isn't half of a pinch.
pub view DragArea() {
  var is_zoomed = false

  // This compares widths, since the scale is below 1 on a phone that asks for a desktop's page.
  task follow_zoom {
    seen = window.visual_viewport else return
    loop {
      @is_zoomed = seen.width < F64(document.document_element.client_width) - 1.0
      _ = await seen.next_resize()
    }
  }

  <div
    class="drag-area"
    class.zoomed={@is_zoomed}
    on.touchstart={if steering() != Steering {} { event.prevent_default() }}
    on.pointerdown={grab_stick(event)}
    on.pointermove={tilt_stick(event)}
    on.pointerup={release_stick(event)}
    on.pointercancel={release_stick(event)}
  >
    if @stick is some(held) {
      <div class="stick" style.left="{held.center.x}px" style.top="{held.center.y}px">
        <div style.left="{held.tilt.x}px" style.top="{held.tilt.y}px"></div>
      </div>
    }
  </div>
}
