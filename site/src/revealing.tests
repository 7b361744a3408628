import test_tabs { BrowserTab, css, wait }
import ./helpers { guess_meeting, guess_travel, pass_rounds, start_shift, text_of }

with test_tabs

// The angle in an attribute such as "rotate(12.50) translate(0 3)".
fn degrees(tab: BrowserTab, selector: Str) -> F64 {
  transform = tab.attribute(css(selector), "transform") else panic("there's no transform")
  (angle, _) = (transform.strip_prefix("rotate(") else "").cut(')')
  angle.to_float() else panic("the transform isn't a rotation")
}

test "the verdict waits until the machine has run" {
  tab = start_shift()
  tab.type("Your guess", "-50")
  tab.click("Turn the crank")
  wait(1500ms)
  expect text_of(tab, ".verdict") == "The machine runs…" and tab.is_disabled("Next round")
  expect -200.0 < degrees(tab, ".tooth-trail .arrowhead") < -40.0
  wait(2s)
  expect text_of(tab, ".verdict") == "Too few turns" and text_of(tab, ".points") == "+60 points"
  expect text_of(tab, ".figures dd") == "0.5 turns counterclockwise | 0.67 turns counterclockwise"
  expect degrees(tab, ".tooth-trail .arrowhead") == -240.0
  expect degrees(tab, ".guess-trail .pointer") == -180.0
  expect tab.is_focused("Next round")
}

test "the points are stamped in green for a right guess, and for no other" {
  (guess, is_right) = each((-67, true), (-73, true), (-74, false), (67, false), (0, false))
  tab = start_shift()
  tab.type("Your guess", "{guess}")
  wait(20s)
  expect tab.attribute(css(".points"), "class") == if is_right { "points good" } else { "points" }
}

test "each wheel is drawn turning by its exact ratio" {
  tab = start_shift()
  pass_rounds(tab, 2)
  wheels = [36, 27, 15, 45].map(teeth => ".spin[data-teeth='{teeth}']")
  at_rest = wheels.map(wheel => degrees(tab, wheel))
  guess_travel(tab, 44)
  for i, turned in [360.0, -480.0, -480.0, 160.0] {
    expect (degrees(tab, wheels[i]) - at_rest[i]).is_near(turned, 0.02)
  }
}

test "the crank can be turned by hand, or run again, and the verdict stands" {
  tab = start_shift()
  tab.type("Your guess", "67")
  tab.click("Turn the crank")
  tab.type("Turn the crank by hand", "60")
  wait(5s)
  expect degrees(tab, ".tooth-trail .arrowhead") == -60.0
  expect text_of(tab, ".verdict") == "The wrong way" and text_of(tab, ".points") == "+0 points"
  expect text_of(tab, ".actual") == "0.67 turns counterclockwise"
  tab.click("Run again")
  tab.click("Run again")
  wait(5s)
  expect degrees(tab, ".tooth-trail .arrowhead") == -240.0
    and text_of(tab, ".verdict") == "The wrong way"
}

test "the marks are ringed when they meet, and not a turn before" {
  tab = start_shift()
  pass_rounds(tab, 3)
  guess_meeting(tab, 4)
  expect text_of(tab, ".figures dd") == "4 turns of the crank | 3 turns of the crank"
  expect text_of(tab, ".verdict") == "Too many turns" and tab.count(css(".met")) == 1
  tab.type("Turn the crank by hand", "480")
  expect tab.count(css(".met")) == 0
}

test "a second Enter doesn't pass over the answer" {
  tab = start_shift()
  for key in ["down", "enter", "enter"] { tab.press(key) }
  wait(5s)
  expect text_of(tab, ".eyebrow") == "Round 1 of 10 · Two wheels"
  tab.press("enter")
  expect text_of(tab, ".eyebrow") == "Round 2 of 10"
}

test "an Enter that's held down doesn't pass over the answer" {
  tab = start_shift()
  tab.press("down")
  tab.key_down("enter")
  wait(5s)
  tab.key_repeat("enter")
  tab.key_up("enter")
  expect text_of(tab, ".verdict") == "Too few turns"
}

test "with reduced motion, the machine goes straight to where it ends" {
  tab = start_shift()
  tab.set_reduced_motion(true)
  tab.type("Your guess", "-67")
  tab.click("Turn the crank")
  expect degrees(tab, ".tooth-trail .arrowhead") == -240.0 and tab.is_disabled("Next round")
  wait(1s)
  expect text_of(tab, ".verdict") == "Spot on"
}

test "a belt moves as far as its pulley's teeth do" {
  tab = start_shift()
  pass_rounds(tab, 4)
  guess_travel(tab, 120)
  offset = tab.attribute(css(".belt path:last-child"), "stroke-dashoffset") else ""
  expect (offset.to_float() else 0.0).is_near(-32.0 * 2.0 * pi, 0.01)
}

test "the keys go on turning the crank by hand after their first press" {
  tab = start_shift()
  for key in ["down", "enter"] { tab.press(key) }
  tab.press_in("Turn the crank by hand", "right")
  for _ in 0..2 { tab.press("right") }
  expect tab.value("Turn the crank by hand") == "3"
}

test "however the run ends, the verdict leaves the focus on a control that the player has gone to" {
  tab = start_shift()
  tab.set_reduced_motion(each(false, true))
  for key in ["down", "enter"] { tab.press(key) }
  control = each("Turn the crank by hand", "Run again")
  tab.focus(control)
  if each(false, true) { tab.press(each("right", "space")) }
  wait(5s)
  expect text_of(tab, ".verdict") == "Too few turns" and tab.is_focused(control)
}

test "a player who goes past those controls to skip the run is offered the next round" {
  tab = start_shift()
  for key in ["down", "enter", "tab", "tab", "tab", "enter"] { tab.press(key) }
  expect text_of(tab, ".verdict") == "Too few turns" and tab.is_focused("Next round")
}
