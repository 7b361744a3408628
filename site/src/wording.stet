// Figures, questions and stages, put into words.
import ./puzzle { Question }
import ./ratio { Ratio }
import ./train { Stage }

// The exact size of a ratio, as in "3" or "5/12".
pub fn fraction(ratio: Ratio) -> Text {
  if ratio.bottom == 1 { "{ratio.top.abs()}" } else { "{ratio.top.abs()}/{ratio.bottom}" }
}

// Its size to the nearest hundredth, as in "3", "1.5" or "0.42".
pub fn decimal(ratio: Ratio) -> Text {
  hundredths = ratio.hundredths().abs()
  (whole, part) = (hundredths / 100, hundredths % 100)
  if part == 0 { return "{whole}" }
  if part % 10 == 0 { "{whole}.{part / 10}" } else { "{whole}.{part.zero_pad(2)}" }
}

pub fn turns(ratio: Ratio) -> Text {
  size = decimal(ratio)
  if size == "1" { "1 turn" } else { "{size} turns" }
}

pub fn direction(ratio: Ratio) -> Str {
  if ratio.top > 0 { "clockwise" } else { "counterclockwise" }
}

pub fn arrow(ratio: Ratio) -> Str {
  if ratio.top > 0 { "↻" } else { "↺" }
}

// A guess or an answer.
pub fn amount(question: Question, ratio: Ratio) -> Text {
  match question {
    :travel if ratio.top == 0 => turns(ratio)
    :travel => "{turns(ratio)} {direction(ratio)}"
    :meeting => "{turns(ratio)} of the crank"
  }
}

pub table prompt(question: Question) -> Str {
  :travel  => "The crank makes one turn clockwise. How far does the chalked tooth go, and which way?"
  :meeting => "Two chalk marks touch. After how many turns of the crank do they next meet?"
}

pub table how_to_answer(question: Question) -> Str {
  :travel  => "Drag the blue dot round and round, as far as the tooth will go."
  :meeting => "The marks only meet when both are back in the ring."
}

pub fn stage_name(stages: [Stage], index: Int) -> Str {
  match stages[index].link {
    :open_belt => "Open belt"
    :crossed_belt => "Crossed belt"
    :mesh if index == 0 => "Gears"
    :mesh if train.follows_idler(stages, index) => "Gears, from the idler"
    :mesh => "Gears, shared axle"
  }
}

pub fn stage_detail(stage: Stage) -> Text {
  "{stage.driver} drives {stage.driven}, {if stage.link == :open_belt { "same way" } else { "reverses" }}"
}
