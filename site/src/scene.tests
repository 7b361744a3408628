// These measure the drawing, and use none of the inspection's own geometry. every_bench.tests makes
// the same measurements of each machine that a player can be given.
import math
import ./generator { generate }
import ./lessons { Lesson }
import ./train { Stage }

// A tooth is drawn almost 2 units high, and a belt is 3 units wide.
const tooth_tip = 2.0
const belt_edge = 1.5

fn wheels_in(scene: Scene) -> List<DrawnWheel> { scene.stages.flat_map(stage => stage.wheels()) }

// How much room there is between two circles. It's negative if they overlap.
fn room_between(a: Circle, b: Circle) -> F64 {
  (a.center - b.center).length() - a.radius - b.radius
}

// Any two wheels on one level whose teeth reach each other, whether or not they're meant to.
fn touching_wheels(scene: Scene) -> List<(DrawnWheel, DrawnWheel)> {
  wheels = wheels_in(scene)
  var found = List<(DrawnWheel, DrawnWheel)>()
  for i, b in wheels {
    for a in wheels[..i] {
      room = room_between(a.circle(tooth_tip), b.circle(tooth_tip))
      if a.level == b.level and room <= 0.0 { found.push((a, b)) }
    }
  }

  found
}

pub fn check_only_stages_mesh(scene: Scene) {
  gear_stages = scene.stages.filter(stage => stage.belt is none)
  expect touching_wheels(scene) == gear_stages.map(stage => (stage.driver, stage.driven))
  for stage in gear_stages {
    expect stage.driver.is_gear and stage.driven.is_gear
    expect room_between(stage.driver.circle(), stage.driven.circle()).is_near(0.0, 0.000001)
  }
}

test "the wheels that touch are the gears of each stage" (seed: u16, lesson: Lesson) {
  check_only_stages_mesh(Scene.of(generate(seed, lesson)))
}

// How far the nearest tooth of a wheel is from a spot on its pitch circle.
fn nearest_tooth(wheel: DrawnWheel, crank_turns: F64, spot: Spot) -> F64 {
  radius = F64(wheel.teeth)
  teeth = List.filled_by(
    wheel.teeth,
    i => wheel.center + polar(radius, wheel.angle(crank_turns) + F64(i) / radius),
  )
  teeth.map(tooth => (tooth - spot).length()).min() else panic("a wheel has teeth")
}

pub fn check_teeth_face_gaps(scene: Scene, turns: F64) {
  for (a, b) in touching_wheels(scene) {
    contact = a.center + (b.center - a.center) * (F64(a.teeth) / F64(a.teeth + b.teeth))

    // Teeth are 2π apart, so the two that are nearest the contact should be π apart.
    gap = nearest_tooth(a, turns, contact) + nearest_tooth(b, turns, contact)
    expect gap.is_near(math.pi, 0.02)
  }
}

test "a tooth always faces a gap" (seed: u16, lesson: Lesson, hundredths: u8) {
  check_teeth_face_gaps(Scene.of(generate(seed, lesson)), F64(hundredths) / 100.0)
}

test "a stage of gears is anchored where they touch" (seed: u16, lesson: Lesson) {
  for stage in Scene.of(generate(seed, lesson)).stages.filter(it => it.belt is none) {
    for wheel in [stage.driver, stage.driven] {
      expect (stage.anchor() - wheel.center).length().is_near(F64(wheel.teeth), 0.000001)
    }
  }
}

test "an idler is one wheel in both of its stages" (seed: u16) {
  stages = Scene.of(generate(seed, :idler)).stages
  expect stages[0].driven == stages[1].driver and not stages[1].has_own_driver
}

// An axle's collet is 3.4 units in radius.
pub fn check_wheels_are_clear(scene: Scene) {
  wheels = wheels_in(scene)
  for a in wheels {
    for b in wheels.filter(it => it.axle != a.axle) {
      is_neighbor = (a.axle - b.axle).abs() == 1
      kept_off = if is_neighbor {
        Circle { center: b.center, radius: 3.4 }
      } else {
        b.circle(tooth_tip)
      }

      expect room_between(a.circle(tooth_tip), kept_off) > 0.0
    }

    offset = a.center - scene.frame.middle()
    reach = a.circle(tooth_tip).radius
    expect offset.x.abs() + reach < scene.frame.width / 2.0
    expect offset.y.abs() + reach < scene.frame.height / 2.0
  }
}

test "no wheel covers an axle or a stranger, or leaves the picture" (seed: u16, lesson: Lesson) {
  check_wheels_are_clear(Scene.of(generate(seed, lesson)))
}

fn chalk_spot(wheel: DrawnWheel, crank_turns: F64) -> Spot {
  chalk = wheel.chalk else panic("the wheel has no chalk on it")
  wheel.center + polar(F64(wheel.teeth), wheel.angle(crank_turns) + chalk)
}

fn chalked_wheels(scene: Scene) -> List<DrawnWheel> {
  wheels_in(scene).filter(wheel => wheel.chalk is not none)
}

// The dial is measured from twelve o'clock, so that's where the tooth has to start.
pub fn check_chalk_travels(scene: Scene, answer: Ratio) {
  wheel = scene.last_wheel()
  expect chalked_wheels(scene) == [wheel] and wheel.chalk == 0.0
  expect wheel.angle(0.0) == 0.0 and wheel.angle(1.0) == answer.to_float()
  expect scene.first_wheel().speed == Ratio(1)
}

test "the drawn tooth goes as far as the answer" (seed: u16) {
  puzzle = generate(seed, each(Lesson.all.filter(lesson => lesson.question == :travel)))
  check_chalk_travels(Scene.of(puzzle), puzzle.answer())
}

pub fn check_marks_meet(scene: Scene, answer: Ratio) {
  last = scene.last_stage()
  expect chalked_wheels(scene) == [last.driver, last.driven] and answer.bottom == 1
  steps = 48 * answer.top
  for step in 0..=steps {
    turns = F64(step) / 48.0
    apart = (chalk_spot(last.driver, turns) - chalk_spot(last.driven, turns)).length()
    expect (apart < 0.001) == (step == 0 or step == steps)
  }
}

test "the drawn marks touch at the start and at the answer, and not between" (seed: u16) {
  puzzle = generate(seed, each(Lesson.first_meeting, Lesson.late_meeting, Lesson.last_meeting))
  check_marks_meet(Scene.of(puzzle), puzzle.answer())
}

// A belt and all that's inside it, as a row of circles.
fn belt_circles(stage: DrawnStage, steps: Int) -> List<Circle> {
  (from, to) = (stage.driver.circle(belt_edge), stage.driven.circle(belt_edge))
  List.filled_by(steps + 1, step => {
    share = F64(step) / F64(steps)
    Circle {
      center: from.center * (1.0 - share) + to.center * share,
      radius: from.radius * (1.0 - share) + to.radius * share,
    }
  })
}

// This takes far finer steps than the inspection does.
pub fn check_belts_are_clear(scene: Scene) {
  belts = scene.stages.filter(stage => stage.belt is not none)
  for stage in belts {
    (first, second) = (stage.driver.axle, stage.driven.axle)
    wheels = wheels_in(scene).filter(wheel => wheel.axle != first and wheel.axle != second)
    later_belts = belts.filter(other => other.driver.axle > second)
    obstacles =
      wheels.map(it => it.circle(tooth_tip)) + later_belts.flat_map(it => belt_circles(it, 40))
    circles = belt_circles(stage, 400)
    expect obstacles.all(obstacle => circles.all(circle => room_between(circle, obstacle) > 0.0))
  }
}

test "no belt is drawn over a wheel or a belt on other axles" (seed: u16, lesson: Lesson) {
  check_belts_are_clear(Scene.of(generate(seed, lesson)))
}

// The picture is of the train that the answer comes from. A strand leaves one pulley's rim and
// comes to the other's, and only a crossed belt's changes sides on the way.
pub fn check_shows_the_train(scene: Scene, stages: [Stage]) {
  expect scene.stages.size == stages.size
  for i, drawn in scene.stages {
    expect drawn.driver.teeth == stages[i].driver and drawn.driven.teeth == stages[i].driven
    expect (drawn.belt is none) == (stages[i].link == :mesh)
    belt = drawn.belt else continue
    [start, end] = outlines.spots_of(belt.first_strand) else panic("a strand has two ends")
    along = (end - start) / (end - start).length()
    (from, to) = (start - drawn.driver.center, end - drawn.driven.center)
    side = if stages[i].link == :crossed_belt { -1.0 } else { 1.0 }
    expect (from - Spot { x: along.y, y: -along.x } * F64(drawn.driver.teeth)).length() < 0.05
    expect (to - Spot { x: along.y, y: -along.x } * side * F64(drawn.driven.teeth)).length() < 0.05
  }
}

test "each stage is drawn with its own wheels and belt" (seed: u16, lesson: Lesson) {
  puzzle = generate(seed, lesson)
  check_shows_the_train(Scene.of(puzzle), puzzle.machine.stages)
}

// An idler is the only wheel on its axle, and isn't at either end.
pub fn check_too_many_teeth_to_count(scene: Scene, seconds: Int) {
  wheels = wheels_in(scene)
  counted = wheels.filter(wheel => {
    is_at_an_end = wheel.axle == 0 or wheel.axle == scene.stages.size
    is_at_an_end or wheels.count(other => other.axle == wheel.axle) == 2
  })

  expect counted.sum(wheel => wheel.teeth) > 4 * seconds
}

test "the picture has more than four teeth for each second" (seed: u16, lesson: Lesson) {
  puzzle = generate(seed, lesson)
  check_too_many_teeth_to_count(Scene.of(puzzle), puzzle.seconds())
}
