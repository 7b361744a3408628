// What the player is told about where their guess may have gone astray.
import ./blame { Suspect }
import ./drill { Drill }
import ./ratio { Ratio }
import ./shift { Attempt }
import ./train { Stage }
import ./trap
import ./wording { fraction }

// A right guess has no finding.
pub fn explain(attempt: Attempt) -> Text? {
  if attempt.is_right() { return none }
  if attempt.guess is none { return "The time ran out before you'd made a guess." }
  suspects = attempt.suspects()
  likeliest =
    suspects.first() else return "No single misread stage comes near your guess, so none is blamed."
  puzzle = attempt.round.puzzle
  "You may have {slip_text(likeliest, puzzle.machine.stages)}."
    + " Read that way, it comes to {wording.amount(puzzle.question, likeliest.outcome)}."
    + other_stages_text(suspects)
}

// What a drill adds to the verdict. It says where a trap was, and not that the player fell into it.
pub fn about_trap(drill: Drill, attempt: Attempt) -> Text {
  if drill.catches(attempt) { return "Caught. That's the slip that you're drilling." }
  first = trap.traps(attempt.round.puzzle.machine.stages, drill.slip).first()
    else panic("every machine of a drill holds a trap")

  // After a miss, "Not caught." would read as praise.
  praise = if attempt.is_right() { "Not caught. " } else { "" }
  "{praise}There was a trap at stage {first.stage + 1},"
    + " where this slip gives {wording.amount(:travel, first.outcome)}."
}

fn slip_text(suspect: Suspect, stages: [Stage]) -> Text {
  stage = stages[suspect.stage]
  place = "stage {suspect.stage + 1}"
  match suspect.slip {
    :wrong_way => match stage.link {
      :mesh => "missed that the gears of {place} turn opposite ways"
      :crossed_belt => "read the crossed belt of {place} as an open one"
      :open_belt => "taken the open belt of {place} to reverse the motion"
    }
    :upside_down => "reversed the ratio of {place}, reading ×{fraction(stage.ratio())} as ×{fraction(Ratio(stage.driven, stage.driver))}"
    :missed_axle => "overlooked the shared axle at {place}, where a wheel of {stage.driver} teeth takes over from one of {stages[suspect.stage - 1].driven}"
    :ignored_sizes => "overlooked that the wheels of {place} differ in size"
    :skipped => "overlooked {place} altogether"
  }
}

// A guess can't always tell one stage from another, and then the player is told so.
fn other_stages_text(suspects: [Suspect]) -> Text {
  others = suspects.map(it => it.stage).filter(stage => stage != suspects[0].stage)
  var numbers = List<Text>()
  for stage in Set.of(others.sorted()) { numbers.push("{stage + 1}") }
  last = numbers.pop() else return ""
  listed = if numbers.is_empty() { last } else { "{numbers.join(", ")} or {last}" }
  " Misreading stage {listed} would fit too."
}
