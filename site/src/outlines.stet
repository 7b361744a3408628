// SVG paths for wheels and belts.
import math { tau }
import ./plane { Circle, Spot, polar }

// Every gear is cut with this one tooth, which has a clock wheel's straight flanks and pointed tip.
const tip_height = 1.9
const root_depth = 2.3
const half_thickness = 1.42

// A gear about the origin, with a tooth at twelve o'clock.
pub fn gear(teeth: Int) -> Text {
  pitch = F64(teeth)
  half = half_thickness / (tau * pitch)
  (root, shoulder) = (pitch - root_depth, pitch + 0.65 * tip_height)
  around(
    teeth,
    at => "{polar(root, at - half).svg()} L {polar(pitch, at - half).svg()}"
      + " Q {polar(shoulder, at - 0.75 * half).svg()} {polar(pitch + tip_height, at).svg()}"
      + " Q {polar(shoulder, at + 0.75 * half).svg()} {polar(pitch, at + half).svg()}"
      + " L {polar(root, at + half).svg()}",
  )
}

// A pulley's teeth are square and shallow, and lie under its belt.
pub fn pulley(teeth: Int) -> Text {
  pitch = F64(teeth)
  half = 0.3 / pitch
  (root, tip) = (pitch - 1.9, pitch + 0.2)
  around(
    teeth,
    at => "{polar(root, at - half).svg()} L {polar(tip, at - 0.8 * half).svg()}"
      + " L {polar(tip, at + 0.8 * half).svg()} L {polar(root, at + half).svg()}",
  )
}

fn around(teeth: Int, tooth: fn(F64) -> Text) -> Text {
  "M " + List.filled_by(teeth, i => tooth(F64(i) / F64(teeth))).join(" L ") + " Z"
}

// How far out the inner edge of a wheel's rim is.
pub fn rim_radius(teeth: Int) -> F64 { 0.93 * F64(teeth) - 4.0 }

// The openings between a wheel's spokes, one of which points to `first_spoke`. A small wheel is
// solid.
pub fn windows(teeth: Int, first_spoke: F64) -> Text {
  if teeth < 18 { return "" }
  count = if teeth < 27 { 4 } else if teeth < 40 { 5 } else { 6 }
  (outer, inner) = (rim_radius(teeth), 3.5 + 0.13 * F64(teeth))
  half_spoke = 0.7 + 0.03 * F64(teeth)
  (at_rim, at_hub) = (0.8 * half_spoke / (tau * outer), 1.2 * half_spoke / (tau * inner))
  List
    .filled_by(count, i => {
      from = first_spoke + F64(i) / F64(count)
      to = from + 1.0 / F64(count)
      " M {polar(outer, from + at_rim).svg()} {arc(outer, false, true)} {polar(outer, to - at_rim).svg()}"
        + " L {polar(inner, to - at_hub).svg()} {arc(inner, false, false)} {polar(inner, from + at_hub).svg()} Z"
    })
    .join("")
}

// An arc command, all but for the spot where it ends.
fn arc(radius: F64, is_large: Bool, is_clockwise: Bool) -> Text {
  size = radius.to_fixed(2)
  "A {size} {size} 0 {if is_large { 1 } else { 0 }} {if is_clockwise { 1 } else { 0 }}"
}

// `loop_path` runs clockwise round the driver, and begins with `first_strand`.
pub data BeltOutline { loop_path: Text, first_strand: Text, strand_middle: Spot, length: F64 }

pub fn belt(driver: Circle, driven: Circle, is_crossed: Bool) -> BeltOutline {
  // A crossed belt touches the far side of the driven pulley, as if its radius were negative.
  far_radius = if is_crossed { -driven.radius } else { driven.radius }
  between = driven.center - driver.center
  spread = ((driver.radius - far_radius) / between.length()).acos() / tau
  (out, back) = (between.angle() - spread, between.angle() + spread)
  (start, arrival) =
    (driver.center + polar(driver.radius, out), driven.center + polar(far_radius, out))
  driver_wrap = 1.0 - 2.0 * spread
  driven_wrap = if is_crossed { driver_wrap } else { 2.0 * spread }
  first_strand = "M {start.svg()} L {arrival.svg()}"
  BeltOutline {
    loop_path: "{first_strand} {arc(driven.radius, driven_wrap > 0.5, not is_crossed)}"
      + " {(driven.center + polar(far_radius, back)).svg()}"
      + " L {(driver.center + polar(driver.radius, back)).svg()}"
      + " {arc(driver.radius, driver_wrap > 0.5, true)} {start.svg()} Z",
    first_strand,
    strand_middle: (start + arrival) / 2.0,
    length: 2.0 * (arrival - start).length()
      + tau * (driver.radius * driver_wrap + driven.radius * driven_wrap),
  }
}
