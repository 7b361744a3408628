// Makes up puzzles. It only proposes: `Machine.assemble` and `Puzzle.of` decide what's allowed, and
// whatever they reject is thrown away.
import random { Rng }
import ./blame { Slip }
import ./lessons { Lesson, Piece }
import ./machine { Machine }
import ./parts { Point, radius_per_tooth }
import ./puzzle { Puzzle, Question }
import ./ratio { Ratio }
import ./train { Link, Stage, Teeth }
import ./trap

const gear_sizes: List<Teeth> = [12, 15, 16, 18, 20, 24, 27, 30, 32, 36, 40, 45, 48]
const pulley_sizes: List<Teeth> = [10, 12, 15, 16, 18, 20, 24, 30, 32]

// The steps from one axle toward the next. Each is exactly `radius_per_tooth` long, and none goes
// far to the left, so a train tends to read from left to right.
const headings: List<Point> = whole_headings()

// The last wheel never hangs right below its driver, which would crowd the top of the dial.
const steepest_last_step = 33

// The most compact of this many sound layouts is kept.
const layouts_compared = 10
const layout_attempts = 60

// The machine that runs on the first screen, where anyone can see its answer. So its seed is one
// that no bench has.
pub const showpiece = generate(0, :masterpiece)

// The same seed and lesson always give the same puzzle.
pub fn generate(seed: Int, lesson: Lesson) -> Puzzle {
  var rng = random.stream(seed, Int(lesson))
  plan = rng.choice(lesson.plans()) else panic("every lesson has a plan")
  loop {
    stages = choose_stages(edit rng, plan, lesson.question)
    if build(edit rng, lesson.question, stages) is some(found) { return found }
  }
}

// A travel of a shift's kind, with this many stages and a trap for the slip. Some plans can hold no
// such trap, so each try chooses its plan again.
pub fn with_trap(edit rng: Rng, stage_count: Int, slip: Slip) -> Puzzle {
  travels = Lesson.all.filter(lesson => lesson.question == :travel)
  plans = travels.flat_map(lesson => lesson.plans()).filter(plan => plan.size == stage_count)
  loop {
    plan = rng.choice(plans) else panic("a shift has travels of one to five stages")
    stages = choose_stages(edit rng, plan, :travel)
    if trap.traps(stages, slip).is_empty() { continue }
    if build(edit rng, :travel, stages) is some(found) { return found }
  }
}

fn build(edit rng: Rng, question: Question, stages: [Stage]) -> Puzzle? {
  if not puzzle.is_fair(question, stages) or not is_readable(stages) { return none }
  Puzzle.of(question, try lay_out(edit rng, stages))
}

fn choose_stages(edit rng: Rng, plan: [Piece], question: Question) -> List<Stage> {
  var stages = List<Stage>()
  for piece in plan {
    before = stages.last()?.driven
    choices = stages_for(piece, question).filter(stage => can_follow(piece, stage.driver, before))
    stages.push(rng.choice(choices) else panic("every size of wheel has a partner"))
  }

  stages
}

// Only simple proportions are used, since they have to be judged by eye. A meeting has to be judged
// exactly, so its proportions are simpler still.
fn stages_for(piece: Piece, question: Question) -> List<Stage> {
  link = link_of(piece)
  sizes = if link == :mesh { gear_sizes } else { pulley_sizes }
  largest_term = if question == :meeting { 4 } else { 5 }
  all = sizes.flat_map(driver => sizes.map(driven => Stage { link, driver, driven }))
  all.filter(stage => {
    ratio = Ratio(max(stage.driver, stage.driven), min(stage.driver, stage.driven))
    2 <= ratio.top <= largest_term and ratio.is_at_most(Ratio(3))
  })
}

table link_of(piece: Piece) -> Link {
  :gears or :idler => :mesh
  :belt            => :open_belt
  :crossed         => :crossed_belt
}

// Two wheels on a shared axle differ enough in size for both to show.
fn can_follow(piece: Piece, driver: Teeth, before: Teeth?) -> Bool {
  driven = before else return true
  if piece == :idler { driver == driven } else { (driver - driven).abs() >= 8 }
}

// No wheel is a blur or all but still, and the last doesn't just copy the crank's one turn.
fn is_readable(stages: [Stage]) -> Bool {
  train.travel(stages).abs() != Ratio(1) and train.speeds(stages).all(speed => {
    Ratio(1, 6).is_at_most(speed.abs()) and speed.abs().is_at_most(Ratio(4))
  })
}

fn lay_out(edit rng: Rng, stages: [Stage]) -> Machine? {
  var sound = List<Machine>()
  for _ in 0..layout_attempts {
    axles = choose_axles(edit rng, stages)
    sound.push(Machine.assemble(stages, axles) catch _ { continue })
    if sound.size == layouts_compared { break }
  }

  sound.min_by(bench_needed)
}

fn choose_axles(edit rng: Rng, stages: [Stage]) -> List<Point> {
  var axles: List<Point> = [Point { x: 0, y: 0 }]
  for i, stage in stages {
    slack = if stage.link == :mesh { 0 } else { 30 + rng.below(30) }
    steps = stage.driver + stage.driven + slack
    is_last = i == stages.size - 1
    choices = headings.filter(heading => not is_last or heading.y <= steepest_last_step)
    heading = choices[rng.below(choices.size)]
    axles.push(Point { x: axles[i].x + heading.x * steps, y: axles[i].y + heading.y * steps })
  }

  axles
}

// How large a bench of 3 by 2 the machine takes up. The less, the larger it can be drawn.
fn bench_needed(machine: Machine) -> Int {
  discs = machine.wheels().map(wheel => wheel.disc())
  width = span(discs.flat_map(disc => [disc.center.x - disc.radius, disc.center.x + disc.radius]))
  height = span(discs.flat_map(disc => [disc.center.y - disc.radius, disc.center.y + disc.radius]))
  max(2 * width, 3 * height)
}

fn span(values: [Int]) -> Int { (values.max() else 0) - (values.min() else 0) }

fn whole_headings() -> List<Point> {
  var found = List<Point>()
  for x in -radius_per_tooth / 2..=radius_per_tooth {
    for y in -radius_per_tooth..=radius_per_tooth {
      if x * x + y * y == radius_per_tooth * radius_per_tooth { found.push(Point { x, y }) }
    }
  }

  found
}
