// The rounds of a shift, from two wheels up to five stages.
import ./puzzle { Question }

// What a stage is made of. `gears` begins with a wheel of its own, and `idler` is driven by the
// gear that the stage before it turns.
pub type Piece = gears | idler | belt | crossed

pub table Lesson | title: Str        | question: Question | tip: Str {
  two_wheels     | "Two wheels"      | :travel            | "Meshing gears turn opposite ways. A wheel twice as wide turns half as far."
  idler          | "The idler"       | :travel            | "A wheel in the middle changes the direction, but its size doesn't matter."
  shared_axle    | "A shared axle"   | :travel            | "Two wheels on one axle turn as one, so the ratios multiply."
  first_meeting  | "The marks meet"  | :meeting           | "Both wheels have to make whole turns. Sized 2 to 3, the small one goes round three times and the large one twice."
  crossed_belt   | "A crossed belt"  | :travel            | "A crossed belt reverses the motion. An open belt keeps it."
  belt_and_gears | "Belt and brass"  | :travel            | "Count the reversals first, and then judge the sizes."
  late_meeting   | "A longer wait"   | :meeting           | "Find the turns that the marked pair needs, and work back to the crank."
  long_train     | "The long train"  | :travel            | "Small driving large slows things down. Look for stages that cancel out."
  last_meeting   | "Full circle"     | :meeting           | "Direction makes no difference to when the marks meet."
  masterpiece    | "The masterpiece" | :travel            | "Five stages. Trust your eye."
}

// The trains that a round chooses from. Once the basics are past, they differ in how often they
// reverse, so the direction can't be learned by heart.
pub fn Lesson.plans(self) -> List<List<Piece>> {
  match self {
    :two_wheels | :first_meeting => [[:gears]]
    :idler => [[:gears, :idler]]
    :shared_axle => [[:gears, :gears]]
    :crossed_belt => [[:crossed, :gears], [:gears, :crossed], [:crossed, :belt], [:belt, :crossed]]
    :belt_and_gears => [
      [:belt, :gears, :idler],
      [:gears, :belt, :gears],
      [:gears, :crossed, :gears],
      [:gears, :gears, :crossed],
    ]
    :late_meeting => [[:belt, :gears], [:crossed, :gears], [:gears, :gears]]
    :long_train => [
      [:gears, :idler, :crossed, :gears], [:gears, :gears, :belt, :gears],
      [:crossed, :gears, :idler, :gears], [:gears, :crossed, :gears, :belt],
    ]
    :last_meeting => [[:gears, :crossed, :gears], [:gears, :idler, :gears], [:belt, :gears, :gears]]
    :masterpiece => [
      [:gears, :gears, :crossed, :gears, :idler],
      [:crossed, :gears, :idler, :belt, :gears],
      [:gears, :crossed, :gears, :crossed, :gears],
      [:gears, :idler, :belt, :gears, :gears],
    ]
  }
}
