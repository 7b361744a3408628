test "a gear is drawn with as many teeth as it has" {
  teeth = each(12, 27, 48)
  expect gear(teeth).split('Q').list().size == 2 * teeth + 1
}

fn circle(x: F64, radius: F64) -> Circle { Circle { center: Spot { x }, radius } }

test "an open belt runs along the outside of both pulleys" {
  outline = belt(circle(0.0, 10.0), circle(50.0, 10.0), false)
  expect outline.first_strand == "M 0.00 -10.00 L 50.00 -10.00"
  expect outline.length.is_near(100.0 + 10.0 * tau, 0.001)
}

test "a crossed belt goes from the top of one pulley to the bottom of the other" {
  outline = belt(circle(0.0, 10.0), circle(50.0, 20.0), true)
  expect outline.loop_path
    == "M 6.00 -8.00 L 38.00 16.00 A 20.00 20.00 0 1 0 38.00 -16.00"
      + " L 6.00 8.00 A 10.00 10.00 0 1 1 6.00 -8.00 Z"
}
