// What a round is about, and where it comes in its shift or its drill.
import ./blame { Slip }
import ./lessons { Lesson }

pub const drill_length = 5

pub type Topic = lesson(Lesson) | drill(slip: Slip, index: Int)

pub fn Topic.number(self) -> Int {
  match self {
    :lesson(lesson) => Int(lesson) + 1
    :drill(_, index) => index + 1
  }
}

pub fn Topic.place(self) -> Text {
  match self {
    :lesson(_) => "Round {@number()} of {Lesson.all.size}"
    :drill(_, _) => "Round {@number()} of {drill_length}"
  }
}

pub fn Topic.title(self) -> Text {
  match self {
    :lesson(lesson) => lesson.title
    :drill(slip, _) => "Drill: {slip.title}"
  }
}

pub fn Topic.tip(self) -> Str {
  match self {
    :lesson(lesson) => lesson.tip
    :drill(slip, _) => slip.advice
  }
}
