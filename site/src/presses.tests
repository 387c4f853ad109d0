// The ways in which a test can press a button.
import test_tabs { BrowserTab, css, wait }

// A `second_finger` comes down while the first is on the picture.
pub type Press = mouse | finger | second_finger | space | enter

// Starts a press in the middle of the target.
pub fn go_down(tab: BrowserTab, way: Press, target: Str) {
  box = tab.bounding_box(target)
  (x, y) = (box.width / 2.0, box.height / 2.0)
  match way {
    :mouse => {
      tab.point_at(target, x, y)
      tab.pointer_down()
    }
    :finger => tab.finger_down(target, x, y)
    :second_finger => {
      tab.finger_down(css(".drag-area"), 100.0, 260.0)
      tab.finger_down(target, x, y, finger: 2)
      wait(100ms)
    }
    :space | :enter => {
      tab.focus(target)
      tab.key_down(way.name)
    }
  }
}

pub fn come_up(tab: BrowserTab, way: Press) {
  match way {
    :mouse => tab.pointer_up()
    :finger => tab.finger_up()
    :second_finger => {
      tab.finger_up(finger: 2)
      tab.finger_up()
    }
    :space | :enter => tab.key_up(way.name)
  }
}

pub fn press_button(tab: BrowserTab, way: Press, target: Str) {
  go_down(tab, way, target)
  come_up(tab, way)
}
