// Exact fractions. Every speed, answer and guess is one, so the rules never round.

pub type Ratio { pub readonly top: Int, pub readonly bottom: Int }
  claim @bottom > 0
  // It's in its lowest terms, so `==` compares values, and a whole number has a bottom of 1.
  claim @top.gcd(@bottom) == 1

// The fraction top/bottom, in its lowest terms.
pub fn Ratio.new(top: Int, bottom: Int = 1) -> Ratio {
  require bottom > 0
  claim result.top * bottom == top * result.bottom

  common = top.gcd(bottom)
  proof nothing_is_left_in_common(top, bottom, common, (top / common).gcd(bottom / common))
  Ratio { top: top / common, bottom: bottom / common }
}

// A factor that was left over would make a larger common divisor.
proof fn nothing_is_left_in_common(top: Int, bottom: Int, common: Int, left: Int) {
  require 0 < bottom <= Int.max_value() and common > 0 and left > 0
  require top % common == 0 and bottom % common == 0
  require top / common % left == 0 and bottom / common % left == 0
  require every divisor: Int {
    if divisor > 0 and top % divisor == 0 and bottom % divisor == 0 { common % divisor == 0 }
  }

  claim left == 1

  spec larger = common * left
  prove top % larger == 0 and bottom % larger == 0
}

pub fn Ratio.times(self, other: Ratio) -> Ratio {
  claim result.top * @bottom * other.bottom == @top * other.top * result.bottom

  Ratio(@top * other.top, @bottom * other.bottom)
}

pub fn Ratio.abs(self) -> Ratio { Ratio { top: @top.abs(), bottom: @bottom } }

pub fn Ratio.is_at_most(self, other: Ratio) -> Bool { @top * other.bottom <= other.top * @bottom }

// The nearest whole number of hundredths. Half of one is rounded away from zero.
pub fn Ratio.hundredths(self) -> Int {
  size = (200 * @top.abs() + @bottom) / (2 * @bottom)
  if @top < 0 { -size } else { size }
}

// This is for drawing only.
pub fn Ratio.to_float(self) -> F64 { F64(@top) / F64(@bottom) }

test "a ratio is kept in its lowest terms, with its sign on top" {
  expect Ratio(-24, 36) == Ratio { top: -2, bottom: 3 }
  expect Ratio(0, 7) == Ratio { top: 0, bottom: 1 }
  expect Ratio(-2, 3).times(Ratio(-9, 4)) == Ratio(3, 2)
}

test "ratios are compared by their values" {
  expect Ratio(2, 3).is_at_most(Ratio(3, 4)) and not Ratio(3, 4).is_at_most(Ratio(2, 3))
  expect Ratio(-3).is_at_most(Ratio(1, 9)) and Ratio(-3).abs() == Ratio(3)
}

test "a ratio is rounded to the nearest hundredth, and a half away from zero" {
  expect [Ratio(5, 12), Ratio(1, 3), Ratio(0)].map(it => it.hundredths()) == [42, 33, 0]
  expect Ratio(5, 8).hundredths() == 63 and Ratio(-5, 8).hundredths() == -63
}
