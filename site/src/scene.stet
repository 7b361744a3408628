// A puzzle's machine, worked out for drawing.
import ./outlines { BeltOutline }
import ./parts { Pair, Wheel }
import ./plane { Circle, Frame, Spot, polar }
import ./puzzle { Puzzle }
import ./ratio { Ratio }
import ./train

// Wheels that mesh are of one metal, which shows which of them are on a level.
pub type Metal = brass | copper | steel | blued

// `phase` is where the first tooth points at rest, and `chalk` is measured from that tooth.
pub data DrawnWheel {
  axle: Int,
  center: Spot,
  level: Int,
  teeth: Int,
  is_gear: Bool,
  speed: Ratio,
  metal: Metal,
  phase: F64,
  chalk: F64? = none,
}

pub fn DrawnWheel.angle(self, crank_turns: F64) -> F64 { @phase + crank_turns * @speed.to_float() }

pub fn DrawnWheel.circle(self, margin: F64 = 0.0) -> Circle {
  Circle { center: @center, radius: F64(@teeth) + margin }
}

// An idler is drawn by the stage that turns it, so the next stage's `has_own_driver` is false.
pub data DrawnStage {
  driver: DrawnWheel,
  driven: DrawnWheel,
  has_own_driver: Bool,
  belt: BeltOutline?,
}

// Where two gears touch, or else a spot on the belt.
pub fn DrawnStage.anchor(self) -> Spot {
  if @belt is some(belt) { return belt.strand_middle }
  @driver.center + polar(F64(@driver.teeth), (@driven.center - @driver.center).angle())
}

pub fn DrawnStage.wheels(self) -> List<DrawnWheel> {
  if @has_own_driver { [@driver, @driven] } else { [@driven] }
}

// `unit` is about a hundredth of the frame's width, and sets the size of what's written in chalk.
pub data Scene { stages: List<DrawnStage>, frame: Frame, unit: F64 }

pub fn Scene.of(puzzle: Puzzle) -> Scene {
  stages = draw_stages(puzzle)
  circles = stages.flat_map(stage => [stage.driver.circle(), stage.driven.circle()])
  bare = Frame.around(circles)
  unit = max(bare.width, 1.4 * bare.height) / 80.0

  // The crank's arrow and the dial round the last wheel need room too.
  crank_room = stages[0].driver.circle(10.0 * unit)
  dial_room = stages[stages.size - 1].driven.circle(
    if puzzle.question == :travel { 15.0 * unit } else { 0.0 }
  )
  padded = circles.map(it => Circle { ..it, radius: it.radius + 5.0 * unit })
  frame = Frame.around(padded + [crank_room, dial_room])
  Scene { stages, frame: frame.at_least(1.3 * frame.height, frame.width / 1.5), unit }
}

pub fn Scene.first_wheel(self) -> DrawnWheel { @stages[0].driver }
pub fn Scene.last_stage(self) -> DrawnStage { @stages[@stages.size - 1] }
pub fn Scene.last_wheel(self) -> DrawnWheel { @last_stage().driven }

// Where the crank's arrow goes: above its wheel or below, whichever is away from the next axle.
pub fn Scene.crank_side(self) -> F64 {
  if @stages[0].driven.center.y < @first_wheel().center.y { 0.57 } else { -0.07 }
}

// Where the word "crank" goes, measured from the crank's axle.
pub fn Scene.crank_label(self) -> Spot {
  polar(F64(@first_wheel().teeth) + 2.0 + 6.0 * @unit, @crank_side())
}

// Each wheel is set to suit the one that it drives, so this works back from the chalked tooth.
fn draw_stages(puzzle: Puzzle) -> List<DrawnStage> {
  machine = puzzle.machine
  metals = choose_metals(machine.stages)
  var drawn = List<DrawnStage>(), idler_phase: F64? = none
  for i, pair in reverse machine.pairs {
    is_last = i == machine.pairs.size - 1
    marks_touch = is_last and puzzle.question == :meeting
    heading = (spot_of(pair.driven) - spot_of(pair.driver)).angle()
    driven_phase = if marks_touch { heading + 0.5 } else { idler_phase else 0.0 }
    var driven = draw_wheel(pair.driven, metals[i], driven_phase)
    var driver = draw_wheel(pair.driver, metals[i], meshing_phase(pair, heading, driven_phase))
    if is_last { driven.chalk = 0.0 }
    if marks_touch { driver.chalk = heading - driver.phase }

    has_own_driver = not train.follows_idler(machine.stages, i)
    idler_phase = if has_own_driver { none } else { driver.phase }
    belt = if pair.link == :mesh {
      none
    } else {
      outlines.belt(driver.circle(), driven.circle(), pair.link == :crossed_belt)
    }

    drawn.push(DrawnStage { driver, driven, has_own_driver, belt })
  }

  drawn.reversed()
}

// Where the driver's first tooth has to point, so that its gaps take the driven wheel's teeth.
fn meshing_phase(pair: Pair, heading: F64, driven_phase: F64) -> F64 {
  teeth_past = (heading + 0.5 - driven_phase) * F64(pair.driven.teeth)
  heading - (0.5 - teeth_past) / F64(pair.driver.teeth)
}

fn choose_metals(stages: [train.Stage]) -> List<Metal> {
  gear_metals: List<Metal> = [:brass, :steel, :copper]
  var metals = List<Metal>(), gear_sets = 0
  for i, stage in stages {
    if stage.link == :mesh and not train.follows_idler(stages, i) { gear_sets += 1 }
    metals.push(
      if stage.link == :mesh { gear_metals[(gear_sets - 1) % gear_metals.size] } else { :blued }
    )
  }

  metals
}

fn draw_wheel(wheel: Wheel, metal: Metal, phase: F64) -> DrawnWheel {
  Wheel { axle, level, teeth, is_gear, speed, .. } = wheel
  DrawnWheel { axle, center: spot_of(wheel), level, teeth, is_gear, speed, metal, phase }
}

fn spot_of(wheel: Wheel) -> Spot {
  Spot { x: F64(wheel.center.x), y: F64(wheel.center.y) } / F64(parts.radius_per_tooth)
}
