// How a train of wheels moves, wherever its axles stand. Stage i carries the motion from axle i to
// axle i + 1, and the crank is on axle 0. Turns are positive if they're clockwise.
import ./ratio { Ratio }

part proofs/train

pub type Teeth = Int where 10 <= it <= 48

pub type Link = mesh | open_belt | crossed_belt

// Pulleys have teeth too, so a belt never slips.
pub data Stage { link: Link, driver: Teeth, driven: Teeth }

// Whether the driven wheel turns `after` times while the driver turns `before` times. As many teeth
// have to pass on one wheel as on the other, and only an open belt keeps the direction.
pub spec fn carries(stage: Stage, before: Ratio, after: Ratio) -> Bool {
  driver_teeth = before.top * stage.driver * after.bottom
  driven_teeth = after.top * stage.driven * before.bottom
  if stage.link == :open_belt {
    driven_teeth == driver_teeth
  } else {
    driven_teeth == -driver_teeth
  }
}

pub fn Stage.ratio(self) -> Ratio {
  claim carries(self, Ratio(1), result)

  Ratio(if @link == :open_belt { @driver } else { -@driver }, @driven)
}

fn Stage.drive(self, turns: Ratio) -> Ratio {
  claim carries(self, turns, result)
  claim if turns.top != 0 { result.top != 0 }

  teeth = turns.top * @driver
  Ratio(if @link == :open_belt { teeth } else { -teeth }, turns.bottom * @driven)
}

// How far each axle turns for one turn of the crank.
pub fn speeds(stages: [Stage]) -> List<Ratio> {
  claim result.size == stages.size + 1 and result[0].top == result[0].bottom
  claim every i in 0..stages.size { carries(stages[i], result[i], result[i + 1]) }
  claim every speed in result { speed.top != 0 }

  var found: List<Ratio> = [Ratio(1)]
  for i, stage in stages { found.push(stage.drive(found[i])) }
  found
}

// How far the last wheel turns for one turn of the crank.
pub fn travel(stages: [Stage]) -> Ratio { speeds(stages)[stages.size] }

// The fewest whole turns of the driver that also bring the driven wheel back to where it began.
pub fn Stage.turns_to_meet(self) -> Int {
  claim result >= 1 and result * @driver % @driven == 0
  claim every fewer in 1..result { fewer * @driver % @driven != 0 }

  var turns = 1
  while turns * @driver % @driven != 0 { turns += 1 }
  turns
}

// Whether a wheel of this speed has made whole turns, after `time` turns of the crank.
pub spec fn is_back(speed: Ratio, time: Ratio) -> Bool {
  speed.top * time.top % (speed.bottom * time.bottom) == 0
}

// Whether `time` is the first at which wheels of these speeds are both back where they began. Every
// fraction of a turn is considered, and not just whole turns of the crank.
pub spec fn is_first_meeting(a: Ratio, b: Ratio, time: Ratio) -> Bool {
  time.top > 0 and is_back(a, time) and is_back(b, time) and every other: Ratio {
    if other.top > 0 and is_back(a, other) and is_back(b, other) {
      time.top * other.bottom <= other.top * time.bottom
    }
  }
}

// How many turns of the crank pass before two marks that touch in the last stage touch again.
pub fn meeting(stages: [Stage]) -> Ratio {
  require stages.size > 0
  spec driver_speed = speeds(stages)[stages.size - 1]
  claim result.top * driver_speed.top.abs()
    == stages[stages.size - 1].turns_to_meet() * driver_speed.bottom * result.bottom
  claim is_first_meeting(driver_speed, speeds(stages)[stages.size], result)

  last = stages.size - 1
  speed = speeds(stages)[last]
  turns = stages[last].turns_to_meet()
  time = Ratio(turns * speed.bottom, speed.top.abs())
  proof fewest_turns_meet_first(stages[last], speed, speeds(stages)[last + 1], time, turns)
  time
}

// Whether a stage is driven by the very gear that the stage before it turns. Otherwise, apart from
// the first stage, its driver is a second wheel on a shared axle.
pub fn follows_idler(stages: [Stage], index: Int) -> Bool {
  if index == 0 { return false }
  (before, stage) = (stages[index - 1], stages[index])
  before.link == :mesh and stage.link == :mesh and before.driven == stage.driver
}
