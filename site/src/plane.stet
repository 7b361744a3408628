// Geometry for drawing. A wheel's pitch radius is as many units as it has teeth, and y points down.
// Angles are in turns, clockwise from twelve o'clock.
import math { tau }

pub data Spot { x: F64 = 0.0, y: F64 = 0.0 }
pub Spot is vector

pub fn polar(radius: F64, angle: F64) -> Spot {
  Spot { x: radius * (angle * tau).sin(), y: -radius * (angle * tau).cos() }
}

pub fn Spot.length(self) -> F64 { @x.hypot(@y) }
pub fn Spot.angle(self) -> F64 { @x.atan2(-@y) / tau }

// The spot as it's written in an SVG path.
pub fn Spot.svg(self) -> Text { "{@x.to_fixed(2)} {@y.to_fixed(2)}" }

pub fn rotation(angle: F64) -> Text { "rotate({(angle * 360.0).to_fixed(2)})" }

pub data Circle { center: Spot, radius: F64 }

// The part of the plane that the picture shows.
pub data Frame { corner: Spot, width: F64, height: F64 }

// The smallest frame that holds the circles.
pub fn Frame.around(circles: [Circle]) -> Frame {
  left = circles.map(it => it.center.x - it.radius).min() else 0.0
  top = circles.map(it => it.center.y - it.radius).min() else 0.0
  right = circles.map(it => it.center.x + it.radius).max() else 0.0
  bottom = circles.map(it => it.center.y + it.radius).max() else 0.0
  Frame { corner: Spot { x: left, y: top }, width: right - left, height: bottom - top }
}

pub fn Frame.middle(self) -> Spot { @corner + Spot { x: @width, y: @height } / 2.0 }

// The frame with the same middle that's at least this large.
pub fn Frame.at_least(self, width: F64, height: F64) -> Frame {
  size = Spot { x: max(@width, width), y: max(@height, height) }
  Frame { corner: @middle() - size / 2.0, width: size.x, height: size.y }
}

// The spot under a pixel, when the frame is drawn as large as will fit in the middle of a box.
pub fn Frame.spot_at(self, pixel: Spot, box: Spot) -> Spot {
  scale = min(box.x / @width, box.y / @height)
  @middle() + (pixel - box / 2.0) / scale
}

pub fn Frame.view_box(self) -> Text { "{@corner.svg()} {@width.to_fixed(2)} {@height.to_fixed(2)}" }

test "angles run clockwise from the top" {
  expect polar(2.0, 0.25).svg() == "2.00 -0.00" and Spot { x: -3.0 }.angle() == -0.25
}

test "a frame holds its circles, and grows about its middle" {
  frame = Frame.around([
    Circle { center: Spot {}, radius: 10.0 },
    Circle { center: Spot { x: 30.0, y: 15.0 }, radius: 20.0 },
  ])
  expect frame.view_box() == "-10.00 -10.00 60.00 45.00"
  expect frame.at_least(80.0, 20.0).view_box() == "-20.00 -10.00 80.00 45.00"
}

test "a pixel is found in a box of another shape" {
  frame = Frame { corner: Spot { x: -10.0, y: 0.0 }, width: 100.0, height: 50.0 }
  expect frame.spot_at(Spot { x: 0.0, y: 100.0 }, Spot { x: 200.0, y: 300.0 }) == Spot { x: -10.0 }
  expect frame.spot_at(Spot { x: 400.0 }, Spot { x: 600.0, y: 100.0 }) == Spot { x: 90.0 }
}
