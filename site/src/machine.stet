// A train that has been set out on the bench, and has passed inspection.
import ./parts { Pair, Point, Wheel }
import ./ratio { Ratio }
import ./train { Stage }

// `misfit` is a stage whose gears don't reach each other, or whose pulleys rub.
pub type Fault = misfit | jam | overlap

pub type Machine { pub readonly stages: List<Stage>, pub readonly pairs: List<Pair> }
  claim @stages.size > 0 and @pairs.size == @stages.size
  // The wheels on the bench are those of the train, and turn at its speeds.
  claim every i, pair in @pairs { builds(pair, @stages[i], i, train.speeds(@stages)) }
  // The crank's wheel makes one turn clockwise, and the wheels of an axle turn as one.
  claim @pairs[0].driver.speed.top == @pairs[0].driver.speed.bottom
  claim every pair in @pairs { passes_as_many_teeth(pair) }
  claim every i in 1..@pairs.size { @pairs[i].driver.speed == @pairs[i - 1].driven.speed }
  claim every i in 1..@pairs.size { @pairs[i].driver.center == @pairs[i - 1].driven.center }
  // Two stages are on one level just when they have an idler in common.
  claim every i in 1..@pairs.size {
    (@pairs[i].driver.level == @pairs[i - 1].driven.level) == train.follows_idler(@stages, i)
  }
  claim every i in 1..@pairs.size { not hides(@pairs[i].driver, @pairs[i - 1].driven) }
  claim every i in 1..@pairs.size { not hides(@pairs[i - 1].driven, @pairs[i].driver) }
  claim every pair in @pairs { is_fitted(pair) }
  claim every a in wheels_of(@pairs) {
    every b in wheels_of(@pairs) { not jams(a, b) and not overlaps(a, b) }
  }
  claim every a in wheels_of(@pairs) {
    every b in wheels_of(@pairs) { not meshes_by_accident(a, b, @pairs) }
  }
  claim every pair in @pairs { has_room(pair, @pairs) }

spec fn builds(pair: Pair, stage: Stage, index: Int, speeds: [Ratio]) -> Bool {
  pair.link == stage.link
    and pair.driver.axle == index
    and pair.driven.axle == index + 1
    and pair.driver.teeth == stage.driver
    and pair.driven.teeth == stage.driven
    and pair.driver.is_gear == (stage.link == :mesh)
    and pair.driven.is_gear == (stage.link == :mesh)
    and pair.driver.level == pair.driven.level
    and pair.driver.speed == speeds[index]
    and pair.driven.speed == speeds[index + 1]
}

// As many teeth pass on one wheel as on the other, and only an open belt keeps the direction.
spec fn passes_as_many_teeth(pair: Pair) -> Bool {
  (a, b) = (pair.driver, pair.driven)
  teeth = a.speed.top * a.teeth * b.speed.bottom
  b.speed.top * b.teeth * a.speed.bottom == if pair.link == :open_belt { teeth } else { -teeth }
}

// Whether one wheel of a shared axle would be out of sight under a larger one.
spec fn hides(a: Wheel, b: Wheel) -> Bool { a.level > b.level and a.teeth > b.teeth }

// Puts the train's wheels on axles at the given points, or fails with a Fault.
pub fn Machine.assemble(stages: [Stage], axles: [Point]) -> Machine {
  require stages.size > 0 and axles.size == stages.size + 1
  claim if succeeds { result.stages == stages }

  pairs = set_out(stages, axles)
  wheels = wheels_of(pairs)
  if not pairs.all(is_fitted) { fail Fault.misfit }
  if wheels.any(a => wheels.any(b => jams(a, b))) { fail Fault.jam }
  if wheels.any(a => wheels.any(b => overlaps(a, b))) { fail Fault.overlap }
  if wheels.any(a => wheels.any(b => meshes_by_accident(a, b, pairs))) { fail Fault.overlap }
  if not pairs.all(pair => has_room(pair, pairs)) { fail Fault.overlap }
  Machine { stages, pairs }
}

// Every wheel once, from the crank's to the last.
pub fn Machine.wheels(self) -> List<Wheel> {
  var wheels = List<Wheel>()
  for wheel in wheels_of(@pairs) {
    if not wheels.has(wheel) { wheels.push(wheel) }
  }

  wheels
}

// An idler is in two stages, and so is listed twice.
fn wheels_of(pairs: [Pair]) -> List<Wheel> {
  claim every pair in pairs { result.has(pair.driver) and result.has(pair.driven) }

  pairs.flat_map(pair => [pair.driver, pair.driven])
}

fn set_out(stages: [Stage], axles: [Point]) -> List<Pair> {
  require axles.size == stages.size + 1
  claim result.size == stages.size
  claim every i, pair in result { builds(pair, stages[i], i, train.speeds(stages)) }
  claim every i, pair in result {
    pair.driver.center == axles[i] and pair.driven.center == axles[i + 1]
  }

  claim every i in 1..result.size {
    (result[i].driver.level == result[i - 1].driven.level) == train.follows_idler(stages, i)
  }

  claim every i in 1..result.size { not hides(result[i].driver, result[i - 1].driven) }
  claim every i in 1..result.size { not hides(result[i - 1].driven, result[i].driver) }

  speeds = train.speeds(stages)
  var pairs = List<Pair>(), level = 0
  for i, stage in stages {
    level += climb(stages, i)
    is_gear = stage.link == :mesh
    driver = Wheel {
      axle: i,
      center: axles[i],
      level,
      teeth: stage.driver,
      is_gear,
      speed: speeds[i],
    }

    driven = Wheel {
      ..driver,
      axle: i + 1,
      center: axles[i + 1],
      teeth: stage.driven,
      speed: speeds[i + 1],
    }

    pairs.push(Pair { link: stage.link, driver, driven })
  }

  pairs
}

// How many levels a stage is above the one before it. On a shared axle the smaller wheel goes on
// top, so that both can be seen.
fn climb(stages: [Stage], index: Int) -> Int {
  if index == 0 or train.follows_idler(stages, index) { return 0 }
  if stages[index].driver < stages[index - 1].driven { 1 } else { -1 }
}

fn is_fitted(pair: Pair) -> Bool {
  if pair.link == :mesh { return pair.driver.engages(pair.driven) }
  pair.driver.disc().is_clear_of(pair.driven.disc())
}

// Two wheels on one level have to stand clear of each other, or else mesh and turn together.
fn jams(a: Wheel, b: Wheel) -> Bool {
  if a == b or a.level != b.level or a.disc().is_clear_of(b.disc()) { return false }
  not (a.engages(b) and a.rolls_with(b))
}

// A wheel is only meant to lie over another of its own axle or of the next one along, and even then
// it mustn't reach that axle.
fn overlaps(a: Wheel, b: Wheel) -> Bool {
  if a.axle == b.axle or a.disc().is_clear_of(b.disc()) { return false }
  (a.axle - b.axle).abs() > 1 or not a.disc().is_clear_of(b.hub())
}

// Gears that no stage joins may not mesh, even if their speeds happen to agree, as they can at the
// two ends of a crossed belt.
fn meshes_by_accident(a: Wheel, b: Wheel, pairs: [Pair]) -> Bool {
  a.engages(b) and not pairs.any(pair => pair.link == :mesh and pair.joins(a, b))
}

// A belt has to keep clear of every wheel but those on its own two axles, and of every belt but
// those that share one of them.
fn has_room(belt: Pair, pairs: [Pair]) -> Bool {
  if belt.link == :mesh { return true }
  (first, second) = (belt.driver.axle, belt.driven.axle)
  wheels = wheels_of(pairs).filter(wheel => wheel.axle < first or wheel.axle > second)
  belts = pairs.filter(pair => pair.link != :mesh and pair.driver.axle > second)
  obstacles = wheels.map(wheel => wheel.disc()) + belts.flat_map(other => other.sweep())
  belt.sweep().all(disc => obstacles.all(obstacle => disc.is_clear_of(obstacle)))
}

// The rest of this file is the harm that the inspection is there to prevent. It's stated in terms
// of the wheels alone, with a geometry of its own, so that one slip can't change both.

spec fn square(n: Int) -> Int { n * n }

spec fn apart_squared(a: Wheel, b: Wheel) -> Int {
  square(a.center.x - b.center.x) + square(a.center.y - b.center.y)
}

// Every tooth is of one size. It adds 65 to its wheel's pitch radius, and stands 130 beyond it.
spec fn pitch(wheel: Wheel) -> Int { 65 * wheel.teeth }
spec fn tips(wheel: Wheel) -> Int { pitch(wheel) + 130 }

spec fn are_within_reach(a: Wheel, b: Wheel) -> Bool {
  apart_squared(a, b) <= square(tips(a) + tips(b))
}

// Nothing turns without being driven: the two gears of a stage do mesh.
pub proof fn each_stage_meshes(machine: Machine, index: Int) {
  require 0 <= index < machine.pairs.size and machine.pairs[index].link == :mesh

  spec (a, b) = (machine.pairs[index].driver, machine.pairs[index].driven)
  claim a.is_gear and b.is_gear and a.level == b.level
  claim apart_squared(a, b) == square(pitch(a) + pitch(b))
}

// Wherever the teeth of two wheels can reach each other, they're of one size and move at one speed.
pub proof fn teeth_never_clash(machine: Machine, a: Wheel, b: Wheel) {
  require wheels_of(machine.pairs).has(a) and wheels_of(machine.pairs).has(b)
  require a != b and a.level == b.level and are_within_reach(a, b)
  claim a.radius() * b.teeth == b.radius() * a.teeth
  claim apart_squared(a, b) == square(pitch(a) + pitch(b))
  claim a.speed.top * pitch(a) * b.speed.bottom + b.speed.top * pitch(b) * a.speed.bottom == 0
}

// Nor can they reach each other at all, unless they're the two gears of one stage.
pub proof fn only_a_stage_meshes(machine: Machine, a: Wheel, b: Wheel) {
  require wheels_of(machine.pairs).has(a) and wheels_of(machine.pairs).has(b)
  require a != b and a.level == b.level and are_within_reach(a, b)
  claim any i, pair in machine.pairs {
    machine.stages[i].link == :mesh
      and (pair.driver == a and pair.driven == b or pair.driver == b and pair.driven == a)
  }
}

// On any level, a wheel stays off every other axle, and off every wheel that's more than a stage
// away.
pub proof fn strangers_never_touch(machine: Machine, a: Wheel, b: Wheel) {
  require wheels_of(machine.pairs).has(a) and wheels_of(machine.pairs).has(b)
  claim if a.axle != b.axle { apart_squared(a, b) > square(tips(a)) }
  claim if (a.axle - b.axle).abs() > 1 { not are_within_reach(a, b) }
}
