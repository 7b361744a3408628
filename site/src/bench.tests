// These read the picture back from the page.
import math
import test_tabs { BrowserTab, css, open_tab }
import ./generator
import ./helpers { guess_travel, pass_rounds, start_shift }
import ./lessons { Lesson }
import ./outlines { spots_of }
import ./plane { rotation }

with test_tabs

fn attribute(tab: BrowserTab, selector: Str, name: Str) -> Text {
  tab.attribute(css(selector), name) else panic("{selector} has no {name}")
}

// How many turns a path makes about its origin.
fn winding(path: Str) -> F64 {
  spots = spots_of(path)
  var turns = 0.0
  for i in 1..spots.size {
    turns += (spots[i].angle() - spots[i - 1].angle() + 0.5).floor_mod(1.0) - 0.5
  }

  turns
}

// Ties the page to the scene, which every_bench.tests has measured.
fn check_page_shows(tab: BrowserTab, scene: Scene, turns: F64) {
  wheels = scene.stages.flat_map(stage => stage.wheels())
  expect tab.count(css(".wheel")) == wheels.size
  for wheel in wheels {
    group = ".wheel:has(#shine-{wheel.axle}-{wheel.level})"
    expect attribute(tab, group, "transform") == "translate({wheel.center.svg()})"
    expect attribute(tab, "{group} .spin", "transform") == rotation(wheel.angle(turns))
    outline = if wheel.is_gear { outlines.gear(wheel.teeth) } else { outlines.pulley(wheel.teeth) }
    expect attribute(tab, "{group} .body", "d").starts_with(outline)

    // What's drawn later lies on top.
    for over in wheels.filter(other => other.level > wheel.level) {
      expect tab.count(css("{group} ~ .wheel:has(#shine-{over.axle}-{over.level})")) == 1
    }

    if wheel.chalk is some(chalk) {
      expect attribute(tab, "{group} .chalk-mark", "transform") == rotation(chalk)
      expect attribute(tab, "{group} .stroke", "d").ends_with("V -{wheel.teeth}")
    }
  }

  for stage in scene.stages {
    belt = stage.belt else continue
    stitches = ".stitches[d='{belt.loop_path}']"
    moved = -(attribute(tab, stitches, "stroke-dashoffset").to_float() else panic("not a number"))
    turned = stage.driver.angle(turns) - stage.driver.angle(0.0)
    expect moved.is_near(turned * math.tau * F64(stage.driver.teeth), 0.01)
  }
}

// Bench 156 once had two gears that meshed by accident.
test "each round shows its bench's machine, which stands still until the guess is in" {
  set_time_limit(120s)
  number = each(42, 156, 9999)
  tab = open_tab("/?bench={number}")
  tab.click("Turn the sound off")
  tab.click("Practice without the clock")
  for lesson in Lesson.all {
    puzzle = generator.generate(number, lesson)
    scene = Scene.of(puzzle)
    tab.press("up")
    check_page_shows(tab, scene, 0.0)
    tab.click("Turn the crank")
    tab.click("Skip")
    check_page_shows(
      tab,
      scene,
      if lesson.question == :travel { 1.0 } else { puzzle.answer().to_float() },
    )
    tab.click(if lesson == :masterpiece { "See the day book" } else { "Next round" })
  }
}

test "each gear is drawn with its own number of teeth" {
  tab = start_shift()
  for teeth in [20, 30] {
    outline = attribute(tab, ".spin[data-teeth='{teeth}'] .body", "d")
    expect outline.bytes.count(letter => letter == 'Q') == 2 * teeth
  }
}

test "the crank and its arrow go clockwise" {
  tab = start_shift()
  expect winding(attribute(tab, ".white > .line", "d")) > 0.0
  head = spots_of(attribute(tab, ".arrowhead .line", "d"))
  expect head[0].x < head[1].x
  guess_travel(tab, 10)
  tab.type("Turn the crank by hand", "60")
  expect spots_of(attribute(tab, ".arm", "d"))[1].angle().is_near(0.25, 0.001)
}

test "the trails wind as far as the guess and the answer" {
  tab = start_shift()
  guess_travel(tab, 230)
  expect winding(attribute(tab, ".guess-trail > .line", "d")).is_near(2.3, 0.001)
  expect winding(attribute(tab, ".tooth-trail > .line", "d")).is_near(-2.0 / 3.0, 0.001)
}

// Whether a round's one belt goes round its two pulleys in opposite ways.
fn is_belt_crossed(round: Int) -> Bool {
  tab = start_shift()
  pass_rounds(tab, round - 1)
  arcs = attribute(tab, ".belt-shadow", "d").split('A').list()
  arcs[1].words().list()[4] != arcs[2].words().list()[4]
}

test "a crossed belt is drawn crossed, and an open one isn't" {
  (round, is_crossed) = each((5, true), (8, false))
  expect is_belt_crossed(round) == is_crossed
}

// A gap is half of one of the 32 teeth round from the first tooth.
test "for a meeting, the chalk is on a tooth of one wheel and in a gap of the other" {
  tab = start_shift()
  pass_rounds(tab, 3)
  expect attribute(tab, "[data-teeth='48'] .chalk-mark", "transform") == "rotate(0.00)"
  expect attribute(tab, "[data-teeth='32'] .chalk-mark", "transform") is "rotate(5.62)"
    | "rotate(5.63)"
}

test "the blamed stage is the one that's ringed, and its tag is at the end of its line" {
  tab = start_shift()
  pass_rounds(tab, 2)
  guess_travel(tab, 80)
  expect tab.count(css(".blame-ring")) == 2
  for teeth in [15, 45] {
    axle = attribute(tab, ".wheel:has([data-teeth='{teeth}'])", "transform")
    expect tab.count(css(".blame-ring[transform='{axle}']")) == 1
  }

  line_end = spots_of(attribute(tab, ".blamed .leader", "d"))[1]
  expect attribute(tab, ".blamed:has(.tag)", "transform").starts_with("translate({line_end.svg()})")
}
