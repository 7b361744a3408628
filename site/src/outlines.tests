// The spots of a path that has no arcs.
pub fn spots_of(path: Str) -> List<Spot> {
  numbers = path.words().list().filter_map(word => word.to_float())
  List.filled_by(numbers.size / 2, i => Spot { x: numbers[2 * i], y: numbers[2 * i + 1] })
}

test "a gear is drawn with as many teeth as it has" {
  teeth = each(12, 27, 48)
  expect gear(teeth).split('Q').list().size == 2 * teeth + 1
}

// A path is rounded to hundredths.
const rounding = 0.02

// The player judges by size, and scene.tests takes a gear's teeth to be where this finds them. Each
// has seven spots: a root, the pitch circle and a shoulder, the tip, and the same three again.
test "every gear has the same tooth, on a pitch circle as large as its count" {
  teeth = each(10..=48)
  radius = F64(teeth)
  spots = spots_of(gear(teeth))
  expect spots.size == 7 * teeth
  for i, tooth in spots.chunks(7) {
    expect (tooth[3] - polar(radius + 1.9, F64(i) / radius)).length() < rounding
    expect tooth.all(spot => spot.length() < radius + 2.0)
    expect [tooth[1], tooth[5]].all(spot => spot.length().is_near(radius, rounding))

    // A gap is deep enough for another gear's tooth, and wider than it.
    expect [tooth[0], tooth[6]].all(spot => spot.length() < radius - 2.0)
    expect 2.8 < (tooth[5] - tooth[1]).length() < tau / 2.0
  }
}

test "a pulley has as many teeth as its count, and is as large" {
  teeth = each(10..=48)
  tips = spots_of(pulley(teeth)).filter(spot => spot.length() > F64(teeth))
  expect tips.size == 2 * teeth
  expect tips.all(spot => spot.length().is_near(F64(teeth) + 0.2, rounding))
}

fn circle(x: F64, radius: F64) -> Circle { Circle { center: Spot { x }, radius } }

test "an open belt runs along the outside of both pulleys" {
  outline = belt(circle(0.0, 10.0), circle(50.0, 10.0), false)
  expect outline.first_strand == "M 0.00 -10.00 L 50.00 -10.00"
  expect outline.length.is_near(100.0 + 10.0 * tau, 0.001)
}

test "a crossed belt goes from the top of one pulley to the bottom of the other" {
  outline = belt(circle(0.0, 10.0), circle(50.0, 20.0), true)
  expect outline.loop_path
    == "M 6.00 -8.00 L 38.00 16.00 A 20.00 20.00 0 1 0 38.00 -16.00"
      + " L 6.00 8.00 A 10.00 10.00 0 1 1 6.00 -8.00 Z"
}
