// The parts on the bench, and whether two of them are in each other's way. Lengths are whole
// numbers, so these answers are exact.
import ./ratio { Ratio }
import ./train { Link, Teeth }

// Every wheel's pitch radius is this much for each of its teeth, so all teeth are the same size. A
// circle of radius 65 passes through 36 whole points, and in those directions two gears can be set
// exactly as far apart as they should be.
pub const radius_per_tooth = 65

// How far a tooth stands out from the pitch circle.
pub const tooth_height = 2 * radius_per_tooth

// The room that's left between parts that aren't meant to touch.
const clearance = 2 * radius_per_tooth

pub data Point { x: Int, y: Int }

pub fn Point.distance_squared(self, other: Point) -> Int {
  (@x - other.x) * (@x - other.x) + (@y - other.y) * (@y - other.y)
}

// A wheel lies over those of lower levels. Its speed is in turns for each turn of the crank.
pub data Wheel { axle: Int, center: Point, level: Int, teeth: Teeth, is_gear: Bool, speed: Ratio }

pub fn Wheel.radius(self) -> Int { @teeth * radius_per_tooth }

// One stage as it stands on the bench.
pub data Pair { link: Link, driver: Wheel, driven: Wheel }

pub fn Pair.joins(self, a: Wheel, b: Wheel) -> Bool {
  @driver == a and @driven == b or @driver == b and @driven == a
}

pub data Disc { center: Point, radius: Int }

pub fn Disc.is_clear_of(self, other: Disc) -> Bool {
  reach = @radius + other.radius + clearance
  @center.distance_squared(other.center) >= reach * reach
}

// All that the wheel sweeps, out to the tips of its teeth.
pub fn Wheel.disc(self) -> Disc { Disc { center: @center, radius: @radius() + tooth_height } }

pub fn Wheel.hub(self) -> Disc { Disc { center: @center, radius: tooth_height } }

// Whether these are gears on one level whose pitch circles just touch.
pub fn Wheel.engages(self, other: Wheel) -> Bool {
  apart = @radius() + other.radius()
  @is_gear
    and other.is_gear
    and @level == other.level
    and @center.distance_squared(other.center) == apart * apart
}

// Whether their teeth pass at the same rate, as the wheels turn opposite ways.
pub fn Wheel.rolls_with(self, other: Wheel) -> Bool {
  @speed.top * @teeth * other.speed.bottom == -other.speed.top * other.teeth * @speed.bottom
}

const fewest_sweep_steps = 16

// A step goes no further than this across, or down.
const longest_sweep_step = 8 * radius_per_tooth

// A row of discs that stands for a belt and all that's inside it. The notches between the discs are
// shallower than the clearance.
pub fn Pair.sweep(self) -> List<Disc> {
  (from, to) = (@driver.disc(), @driven.disc())
  span = max((to.center.x - from.center.x).abs(), (to.center.y - from.center.y).abs())
  steps = max(span.ceil_div(longest_sweep_step), fewest_sweep_steps)
  List.filled_by(steps + 1, step => Disc {
    center: Point {
      x: part_way(from.center.x, to.center.x, step, steps),
      y: part_way(from.center.y, to.center.y, step, steps),
    },
    radius: part_way(from.radius, to.radius, step, steps),
  })
}

fn part_way(from: Int, to: Int, step: Int, steps: Int) -> Int { from + (to - from) * step / steps }
