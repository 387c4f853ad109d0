import test_tabs { BoundingBox, BrowserTab, css, wait }

import ./pilot { enter_haunted }

with test_tabs

const replay = css(".replay")

// Returns as she's caught, with the places that the three action buttons had just before.
fn get_caught(width: Int, height: Int) -> (BrowserTab, List<BoundingBox>) {
  var player = enter_haunted(21, has_touch: true)
  player.find_a_lantern()
  player.stand_until(8.4)
  tab = player.tab
  tab.resize(width, height)
  places = ["Turn around", "Mirror", "Post scarecrow"].map(label => tab.bounding_box(label))
  player.stand_until(8.5)
  (tab, places)
}

fn touch(tab: BrowserTab, place: BoundingBox) {
  tab.finger_down(replay, place.x + place.width / 2.0, place.y + place.height / 2.0)
}

test "a tap that comes too late to stop a Husk leaves her the replay" {
  set_time_limit(5m)
  (width, height) = each((412, 915), (932, 430))
  (tab, places) = get_caught(width, height)

  // These come 0.15, 0.5 and 0.9 seconds after the catch.
  for delay in [150ms, 350ms, 400ms] {
    wait(delay)
    for place in places {
      touch(tab, place)
      tab.finger_up()
      expect tab.texts(css("h1")) == ["A Husk caught you"]
    }
  }
}

test "so does a finger that goes down half a second after the catch, and lifts at 1.2" {
  set_time_limit(5m)
  (width, height) = each((412, 915), (932, 430))
  (tab, places) = get_caught(width, height)
  wait(500ms)
  touch(tab, places[each(0..3)])
  wait(700ms)
  tab.finger_up()
  expect tab.texts(css("h1")) == ["A Husk caught you"]
}

test "one tap starts again 1.5 seconds after a catch, and she needn't wait after giving up" {
  set_time_limit(5m)
  (tab, _) = get_caught(412, 915)
  wait(1500ms)
  tab.tap("Same maze again")
  expect tab.texts(css(".progress [role=timer]")) == ["0:00"]
  tab.tap("Pause")
  tab.tap("Give up and see the replay")
  wait(500ms)
  tab.tap("New maze")
  expect tab.is_visible("Enter the maze")
}
