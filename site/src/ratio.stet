// Exact fractions. Every speed, answer and guess is one, so the rules never round.

pub type Ratio { pub readonly top: Int, pub readonly bottom: Int }
  claim @bottom > 0

// The fraction top/bottom, in its lowest terms.
pub fn Ratio.new(top: Int, bottom: Int = 1) -> Ratio {
  require bottom > 0
  claim result.top * bottom == top * result.bottom

  common = top.gcd(bottom)
  Ratio { top: top / common, bottom: bottom / common }
}

pub fn Ratio.times(self, other: Ratio) -> Ratio {
  claim result.top * @bottom * other.bottom == @top * other.top * result.bottom

  Ratio(@top * other.top, @bottom * other.bottom)
}

pub fn Ratio.abs(self) -> Ratio { Ratio { top: @top.abs(), bottom: @bottom } }

pub fn Ratio.is_at_most(self, other: Ratio) -> Bool { @top * other.bottom <= other.top * @bottom }

// This is for drawing only.
pub fn Ratio.to_float(self) -> F64 { F64(@top) / F64(@bottom) }

test "a ratio is kept in its lowest terms, with its sign on top" {
  expect Ratio(-24, 36) == Ratio { top: -2, bottom: 3 }
  expect Ratio(0, 7) == Ratio { top: 0, bottom: 1 }
  expect Ratio(-2, 3).times(Ratio(-9, 4)) == Ratio(3, 2)
}

test "ratios are compared by their values" {
  expect Ratio(2, 3).is_at_most(Ratio(3, 4)) and not Ratio(3, 4).is_at_most(Ratio(2, 3))
  expect Ratio(-3).is_at_most(Ratio(1, 9)) and Ratio(-3).abs() == Ratio(3)
}
