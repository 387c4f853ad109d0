import test_tabs { BoundingBox, BrowserTab, css, wait }

import ./pilot { Pilot }
import ./presses { Press, come_up, go_down, press_button }
import ./rules/autopilot
import ./rules/game { Steering }
import ./visits { give_up }

with test_tabs

const replay = css(".replay")

type Ending = caught | won

// Plays on the page until the next frame will end the game, and returns the steering for that
// frame.
fn play_to_the_brink(ending: Ending) -> (Pilot, Steering) {
  var player = match ending {
    :caught => Pilot(21, is_haunted: true, has_touch: true)
    :won => Pilot(4, has_touch: true)
  }

  // A small picture is quicker to play in.
  player.tab.resize(100, 100)
  loop {
    is_waiting = ending == :caught and player.model.lanterns_found() > 0
    steering = if is_waiting { Steering {} } else { autopilot.steer(player.model) }
    var next = copy player.model
    _ = next.advance(steering, game.longest_frame)
    if next.is_over() { return (player, steering) }
    _ = player.play_frame(steering)
  }
}

// Returns as she's caught, with the places that the three action buttons had just before.
fn get_caught(width: Int, height: Int) -> (BrowserTab, List<BoundingBox>) {
  var (player, steering) = play_to_the_brink(:caught)
  tab = player.tab
  tab.resize(width, height)
  places = ["Turn around", "Mirror", "Post scarecrow"].map(label => tab.bounding_box(label))
  _ = player.play_frame(steering)
  (tab, places)
}

fn touch(tab: BrowserTab, place: BoundingBox) {
  tab.finger_down(replay, place.x + place.width / 2.0, place.y + place.height / 2.0)
}

test "a tap that comes too late to stop a Husk leaves her the replay" {
  set_time_limit(5m)
  (width, height) = each((412, 915), (932, 430))
  (tab, places) = get_caught(width, height)

  // These come 0.15, 0.5 and 0.9 seconds after the catch.
  for delay in [150ms, 350ms, 400ms] {
    wait(delay)
    for place in places {
      touch(tab, place)
      tab.finger_up()
      expect tab.texts(css("h1")) == ["A Husk caught you"]
    }
  }
}

test "so does a finger that goes down half a second after the catch, and lifts at 1.2" {
  set_time_limit(5m)
  (width, height) = each((412, 915), (932, 430))
  (tab, places) = get_caught(width, height)
  wait(500ms)
  touch(tab, places[each(0..3)])
  wait(700ms)
  tab.finger_up()
  expect tab.texts(css("h1")) == ["A Husk caught you"]
}

test "one tap starts again 1.5 seconds after a catch, and she needn't wait after giving up" {
  set_time_limit(5m)
  (tab, _) = get_caught(412, 915)
  wait(1500ms)
  tab.tap("Same maze again")
  expect tab.texts(css(".progress [role=timer]")) == ["0:00"]
  give_up(tab, by: :finger)
  wait(500ms)
  tab.tap("New maze")
  expect tab.is_visible("Enter the maze")
}

fn hold_on(tab: BrowserTab, way: Press, time: Duration) {
  wait(time)
  if way is :space | :enter { tab.key_repeat(way.name) }
  come_up(tab, way)
}

// This has all of the replay's buttons, so one that's added later is tried too.
fn every_button(tab: BrowserTab) -> List<Text> {
  tab.texts(css(".replay button")).filter(it => not it.is_empty())
}

test "no press that goes down in the second after the end leaves the replay, and the next one does" {
  set_time_limit(10m)
  (ending, way, exit) = each(
    (Ending.caught, Press.finger, "New maze"),
    (Ending.caught, Press.mouse, "Same maze again"),
    (Ending.caught, Press.space, "New maze"),
    (Ending.caught, Press.enter, "Same maze again"),
    (Ending.won, Press.finger, "Same maze again"),
  )
  var (player, steering) = play_to_the_brink(ending)
  _ = player.play_frame(steering)
  tab = player.tab
  tab.resize(720, 480)
  for delay in [0ms, 600ms, 390ms] {
    wait(delay)
    for button in every_button(tab) {
      press_button(tab, way, button)
      expect tab.is_visible(replay)
    }
  }

  go_down(tab, way, exit)
  hold_on(tab, way, 20ms)
  expect tab.is_visible(replay)

  press_button(tab, way, exit)
  expect tab.is_visible(if exit == "New maze" { "Enter the maze" } else { "Find 3 lanterns" })
}

test "nor does a press that went down before the end, however long it's held" {
  set_time_limit(10m)
  way = each(Press.finger, Press.mouse, Press.space, Press.enter)
  var (player, steering) = play_to_the_brink(:caught)
  tab = player.tab
  tab.resize(412, 915)
  place = tab.bounding_box("Post scarecrow")
  go_down(tab, way, "Post scarecrow")
  _ = player.play_frame(steering)
  expect tab.bounding_box("New maze").overlaps(place)
  tab.focus("New maze")
  hold_on(tab, way, 1200ms)
  expect tab.is_visible(replay)
}
