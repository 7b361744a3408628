// Why the meeting that's worked out from tooth counts is the first one that the wheels come to.
part of train

// If a/b is a whole number, then so is the equal fraction c/d.
proof fn equal_fraction_is_whole(a: Int, b: Int, c: Int, d: Int) {
  require b > 0 and d > 0 and a * d == c * b and a % b == 0
  claim c % d == 0

  spec whole = a / b
  prove a == whole * b
}

// When the driver has made whole turns, the driven wheel is back just if the teeth that have passed
// fill it a whole number of times.
proof fn back_together(stage: Stage, driver: Ratio, driven: Ratio, time: Ratio, turns: Int) {
  require carries(stage, driver, driven)
  require driver.top.abs() * time.top == turns * (driver.bottom * time.bottom)
  claim is_back(driven, time) == (turns * stage.driver % stage.driven == 0)

  spec (top, bottom) = (driven.top * time.top, driven.bottom * time.bottom)
  spec size = driven.top.abs() * time.top
  spec teeth = turns * stage.driver
  multiply_both_sides(
    driven.top.abs() * stage.driven * driver.bottom,
    driver.top.abs() * stage.driver * driven.bottom,
    time.top,
  )
  multiply_both_sides(
    driver.top.abs() * time.top,
    turns * (driver.bottom * time.bottom),
    stage.driver * driven.bottom,
  )
  prove size == top or size == -top
  if size % bottom == 0 { equal_fraction_is_whole(size, bottom, teeth, stage.driven) }
  if teeth % stage.driven == 0 { equal_fraction_is_whole(teeth, stage.driven, size, bottom) }
}

spec fn is_fewest(stage: Stage, turns: Int) -> Bool {
  turns >= 1
    and turns * stage.driver % stage.driven == 0
    and every fewer in 1..turns { fewer * stage.driver % stage.driven != 0 }
}

proof fn no_fewer(stage: Stage, turns: Int, other: Int) {
  require is_fewest(stage, turns) and other >= 1 and other * stage.driver % stage.driven == 0
  claim turns <= other
}

// At any other meeting the driver has made whole turns too, and so at least as many.
proof fn none_is_sooner(
  stage: Stage,
  driver: Ratio,
  driven: Ratio,
  time: Ratio,
  turns: Int,
  other: Ratio,
) {
  require carries(stage, driver, driven) and driver.top != 0 and is_fewest(stage, turns)
  require driver.top.abs() * time.top == turns * (driver.bottom * time.bottom)
  require other.top > 0 and is_back(driver, other) and is_back(driven, other)
  claim time.top * other.bottom <= other.top * time.bottom

  spec speed = driver.top.abs()
  spec (top, bottom) = (speed * other.top, driver.bottom * other.bottom)
  prove top > 0 and bottom > 0
  prove top == driver.top * other.top or top == -(driver.top * other.top)
  spec other_turns = top / bottom
  back_together(stage, driver, driven, other, other_turns)
  no_fewer(stage, turns, other_turns)
  mul_monotonic(turns, other_turns, bottom * time.bottom)
  multiply_both_sides(speed * time.top, turns * (driver.bottom * time.bottom), other.bottom)
}

// The driver's fewest turns bring both wheels back, and nothing does sooner.
proof fn fewest_turns_meet_first(
  stage: Stage,
  driver: Ratio,
  driven: Ratio,
  time: Ratio,
  turns: Int,
) {
  require carries(stage, driver, driven) and driver.top != 0 and is_fewest(stage, turns)
  require driver.top.abs() * time.top == turns * (driver.bottom * time.bottom)
  claim is_first_meeting(driver, driven, time)

  back_together(stage, driver, driven, time, turns)
  prove every other: Ratio {
    if other.top > 0 and is_back(driver, other) and is_back(driven, other) {
      time.top * other.bottom <= other.top * time.bottom
    }
  } by {
    none_is_sooner(stage, driver, driven, time, turns, other)
  }
}
