// How a round's time runs down, in milliseconds.

pub const tick_ms = 100

// A longer gap between two ticks means that the tab was asleep.
const longest_tick_ms = 5 * tick_ms

pub const most_carried = 5

// What one round can pass on to the next.
pub type SpareSeconds = Int where 0 <= it <= most_carried

// A round's clock. It began with `seconds`, of which `carried` came from the round before.
pub data Timer { seconds: Int = 0, carried: Int = 0, ms_left: Int = 0 }

pub fn after_tick(left: Int, gap: Int) -> Int {
  claim if left >= 0 and gap >= 0 { 0 <= result <= left }

  max(left - min(gap, longest_tick_ms), 0)
}

// The time that's saved with a shift. The next tick is paid for in advance, since the page may be
// gone before it comes.
pub fn to_keep(left: Int) -> Int {
  claim if left >= 0 { 0 <= result and left - 1000 <= result <= left }
  claim every gap: Size { result <= after_tick(left, gap) }

  max(left - longest_tick_ms, 0)
}
