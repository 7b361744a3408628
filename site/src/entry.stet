// The guess that the player is making. It's a whole number of notches, and zero is no guess yet.
import ./puzzle { Question, latest_meeting, most_travel }
import ./ratio { Ratio }

// The dial for a travel has this many notches to a turn. For a meeting, a notch is a whole turn.
pub const notches_per_turn = 100
pub const dial_end = most_travel * notches_per_turn

pub fn guess_of(question: Question, notches: Int) -> Ratio? {
  claim notches_of(question, result) == notches

  if notches == 0 { return none }
  Ratio(notches, if question == :travel { notches_per_turn } else { 1 })
}

pub fn notches_of(question: Question, guess: Ratio?) -> Int {
  given = guess else return 0
  given.top * (if question == :travel { notches_per_turn } else { 1 }) / given.bottom
}

// Whether the controls can be set to this many notches.
pub fn can_reach(question: Question, notches: Int) -> Bool {
  if question == :travel {
    -dial_end <= notches <= dial_end
  } else {
    0 <= notches <= latest_meeting
  }
}

// Moves the dial the shorter way round to an angle, so that going on round adds whole turns.
pub fn wind(notches: Int, angle: F64) -> Int {
  claim -dial_end <= result <= dial_end

  half_turn = notches_per_turn / 2
  target = (angle * F64(notches_per_turn)).round().to_int_clamped(-dial_end, dial_end)
  step = (target - notches + half_turn).floor_mod(notches_per_turn) - half_turn
  (notches + step).clamp(-dial_end, dial_end)
}

// The notches after a key is pressed, or none if that key does nothing.
pub fn nudge(question: Question, notches: Int, key: Str) -> Int? {
  claim if result is some(moved) {
    if question == :travel { -dial_end <= moved <= dial_end } else { 1 <= moved <= latest_meeting }
  }

  (fine, coarse) = if question == :travel { (2, notches_per_turn / 4) } else { (1, 1) }
  step = match key {
    "ArrowRight" => fine
    "ArrowLeft" => -fine
    "ArrowUp" => coarse
    "ArrowDown" => -coarse
    else => return none
  }

  match question {
    :travel => (notches + step).clamp(-dial_end, dial_end)
    :meeting => (notches + step).clamp(1, latest_meeting)
  }
}
