import math
import ./generator { generate }
import ./lessons { Lesson }

// How far the nearest tooth of a wheel is from a spot on its pitch circle.
fn nearest_tooth(wheel: DrawnWheel, crank_turns: F64, spot: Spot) -> F64 {
  radius = F64(wheel.teeth)
  teeth = List.filled_by(
    wheel.teeth,
    i => wheel.center + polar(radius, wheel.angle(crank_turns) + F64(i) / radius),
  )
  teeth.map(tooth => (tooth - spot).length()).min() else panic("a wheel has teeth")
}

test "a tooth always faces a gap" (seed: u16, lesson: Lesson, hundredths: u8) {
  turns = F64(hundredths) / 100.0
  for stage in Scene.of(generate(seed, lesson)).stages {
    if stage.belt is not none { continue }

    // Teeth are 2π apart, so the two that are nearest the contact should be π apart.
    gap = nearest_tooth(stage.driver, turns, stage.anchor())
      + nearest_tooth(stage.driven, turns, stage.anchor())
    expect gap.is_near(math.pi, 0.02)
  }
}

test "an idler is one wheel in both of its stages" (seed: u16) {
  stages = Scene.of(generate(seed, :idler)).stages
  expect stages[0].driven == stages[1].driver and not stages[1].has_own_driver
}

fn chalk_spot(wheel: DrawnWheel, crank_turns: F64) -> Spot {
  chalk = wheel.chalk else panic("the wheel has no chalk on it")
  wheel.center + polar(F64(wheel.teeth), wheel.angle(crank_turns) + chalk)
}

test "the drawn marks touch at the start and at the answer, and not between" (seed: u16) {
  puzzle = generate(seed, each(Lesson.first_meeting, Lesson.late_meeting, Lesson.last_meeting))
  last = Scene.of(puzzle).stages.last() else panic("a scene has stages")
  steps = 48 * puzzle.answer().top
  for step in 0..=steps {
    turns = F64(step) / 48.0
    apart = (chalk_spot(last.driver, turns) - chalk_spot(last.driven, turns)).length()
    expect (apart < 0.001) == (step == 0 or step == steps)
  }
}

// This looks at the drawing, in far finer steps than the inspection takes. A belt is 3 units wide.
test "no belt is drawn over a wheel on another axle" (seed: u16, lesson: Lesson) {
  stages = Scene.of(generate(seed, lesson)).stages
  for stage in stages.filter(it => it.belt is not none) {
    (from, to) = (stage.driver.circle(1.5), stage.driven.circle(1.5))
    for wheel in stages.flat_map(it => it.wheels()) {
      if wheel.axle == stage.driver.axle or wheel.axle == stage.driven.axle { continue }
      for step in 0..=400 {
        share = F64(step) / 400.0
        center = from.center * (1.0 - share) + to.center * share
        radius = from.radius * (1.0 - share) + to.radius * share
        expect (center - wheel.center).length() > radius + wheel.circle(2.0).radius
      }
    }
  }
}
