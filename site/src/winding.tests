// Winding the dial by mouse and by touch, and which of several fingers has it. These tests all play
// bench 42's round 1.
import random
import test_tabs { BrowserTab, css, wait }
import ./generator
import ./helpers { start_shift, text_of }
import ./plane { Spot }
import ./scene { Scene }

with test_tabs

const bench = ".bench"

fn scene() -> Scene { Scene.of(generator.generate(42, :two_wheels)) }

// A spot that's this many hundredths of a turn round the last axle.
fn spot_at(notches: Int, radius: F64 = 20.0) -> Spot {
  scene().last_wheel().center + plane.polar(radius, F64(notches) / 100.0)
}

fn start_on_phone(button: Str = "Start a shift") -> BrowserTab {
  tab = start_shift(button: button)
  tab.resize(390, 780)
  tab
}

fn point_at(tab: BrowserTab, notches: Int) {
  tab.point_at(css(bench), spot_at(notches).x, spot_at(notches).y)
}

fn touch(tab: BrowserTab, finger: Int, notches: Int) {
  tab.finger_down(css(bench), spot_at(notches).x, spot_at(notches).y, finger: finger)
}

fn slide(tab: BrowserTab, finger: Int, notches: Int) {
  tab.finger_move(css(bench), spot_at(notches).x, spot_at(notches).y, finger: finger)
}

test "dragging round the last wheel winds on whole turns, until the pointer is let go" {
  tab = start_shift()
  tab.resize(each(1400, 390), 800)
  point_at(tab, 75)
  expect text_of(tab, ".readout") == "No guess yet"
  tab.pointer_down()
  expect text_of(tab, ".readout") == "0.25 turns counterclockwise"
  for notches in [50, 25, 0, 75, 50] { point_at(tab, notches) }
  tab.pointer_up()
  point_at(tab, 25)
  expect text_of(tab, ".readout") == "1.5 turns counterclockwise"
}

test "a press on the axle moves nothing, and nor does the right button" {
  tab = start_shift()
  tab.resize(1280, 800)
  axle = scene().last_wheel().center
  tab.point_at(css(bench), axle.x, axle.y)
  tab.pointer_down()
  tab.pointer_up()
  expect text_of(tab, ".readout") == "No guess yet"
  point_at(tab, 25)
  tab.right_click(css(bench))
  expect text_of(tab, ".readout") == "No guess yet"
  tab.pointer_down()
  tab.pointer_up()
  expect text_of(tab, ".readout") == "0.25 turns clockwise"
}

test "time can run out in the middle of a drag, which doesn't carry over" {
  tab = start_shift()
  point_at(tab, 75)
  tab.pointer_down()
  wait(17s)
  expect text_of(tab, ".guessed") == "0.25 turns counterclockwise"
  tab.press("enter")
  tab.point_at(css(".slate"), 200.0, 200.0)
  tab.pointer_up()
  expect text_of(tab, ".readout") == "No guess yet"
}

test "a finger winds the dial, and doesn't scroll the page" {
  tab = start_shift()
  tab.resize(390, 700)
  touch(tab, 1, 0)
  for notches in [25, 50] { slide(tab, 1, notches) }
  tab.finger_up()
  expect text_of(tab, ".readout") == "0.5 turns clockwise"
}

fn wind_to_half_a_turn(tab: BrowserTab) {
  touch(tab, 1, 0)
  for notches in [-25, -50] { slide(tab, 1, notches) }
  expect text_of(tab, ".readout") == "0.5 turns counterclockwise"
}

const thumb = 2

// The thumb comes down on the slate's frame, just inside it, or on the line under the machine.
fn rest_thumb(tab: BrowserTab) {
  bottom = tab.bounding_box(css(".slate")).height
  (x, y) = each((2.0, 150.0), (8.0, 150.0), (8.0, bottom - 15.0))
  tab.finger_down(css(".slate"), x, y, finger: thumb)
}

fn slide_thumb(tab: BrowserTab) { tab.finger_move(css(".slate"), 8.0, 40.0, finger: thumb) }

test "a thumb that brushes the slate leaves the dial to the finger that's winding it" {
  set_time_limit(120s)
  tab = start_on_phone()
  wind_to_half_a_turn(tab)
  rest_thumb(tab)
  slide_thumb(tab)
  tab.finger_up(finger: thumb)
  expect text_of(tab, ".readout") == "0.5 turns counterclockwise"
  slide(tab, 1, -67)
  tab.finger_up()
  tab.tap("Turn the crank")
  tab.tap("Skip")
  expect text_of(tab, ".verdict") == "Spot on" and text_of(tab, ".points") == "+100 points"
}

test "a finger that came down meanwhile has to be lifted before it can wind" {
  set_time_limit(120s)
  tab = start_on_phone()
  wind_to_half_a_turn(tab)
  touch(tab, 2, -25)
  tab.finger_up()
  slide(tab, 2, -10)
  expect text_of(tab, ".readout") == "0.5 turns counterclockwise"
  tab.finger_up(finger: 2)
  touch(tab, 2, -55)
  slide(tab, 2, -67)
  expect text_of(tab, ".readout") == "0.67 turns counterclockwise"
}

test "a thumb that's resting on the slate doesn't keep a finger from winding" {
  set_time_limit(120s)
  tab = start_on_phone()
  rest_thumb(tab)
  wind_to_half_a_turn(tab)
  slide(tab, 1, -67)
  expect text_of(tab, ".readout") == "0.67 turns counterclockwise"
}

test "a finger that's lifted off the slate's edge lets go of the dial" {
  set_time_limit(120s)
  tab = start_on_phone()
  if each(false, true) { touch(tab, 3, 0) }
  wind_to_half_a_turn(tab)
  tab.finger_move(css(".prompt"), 200.0, 10.0)
  tab.finger_up()
  touch(tab, 2, -67)
  expect text_of(tab, ".readout") == "0.67 turns counterclockwise"
}

// A finger that goes `outward` slides straight away from the axle, which changes no guess.
type Gesture = round | outward | lift
const gestures: List<Gesture> = [:round, :round, :round, :outward, :lift, :lift]

// The spots are all within half a turn, so the guess is just where the dial was last put.
test "however three fingers come and go, only the one that has the dial moves it" {
  set_time_limit(120s)
  var rng = random.new(each(1, 2, 3, 4))
  tab = start_on_phone(button: "Practice without the clock")
  var fingers = Map<Int, Int>(), holder: Int? = none, has_wound = false, guess = 0
  for _ in 0..80 {
    (finger, spot) = (1 + rng.below(3), 10 * (1 + rng.below(4)))
    if not fingers.is_empty() and rng.below(20) == 0 {
      tab.cancel_touch()
      fingers = Map()
      has_wound = false
    } else if fingers.get(finger) is some(before) {
      match gestures[rng.below(gestures.size)] {
        :round => {
          slide(tab, finger, spot)
          fingers[finger] = spot
          if holder == finger and spot != before {
            guess = spot
            has_wound = true
          }
        }
        :outward => {
          further = spot_at(before, radius: 28.0)
          tab.finger_move(css(bench), further.x, further.y, finger: finger)
        }
        :lift => {
          tab.finger_up(finger: finger)
          _ = fingers.swap_remove(finger)
          if holder == finger { has_wound = false }
        }
      }
    } else {
      touch(tab, finger, spot)
      fingers[finger] = spot
      if not has_wound {
        holder = finger
        guess = spot
      }
    }

    expect tab.value("Your guess") == "{guess}"
  }
}
