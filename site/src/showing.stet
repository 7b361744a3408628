// What the page is showing. The slip book and its drills are drawn over the shift, and the first
// screen shows when there's nothing else to.
import ./drill { Drill }
import ./game
import ./keys
import ./step { Step }
import ./study

pub type Screen = welcome | shift(Step) | slip_book | drill(Drill, Step)

pub live screen: Screen = match study.desk {
  :drill(drill, step) => :drill(drill, step)
  :book => :slip_book
  :closed => if game.step is some(step) { :shift(step) } else { :welcome }
}

pub live is_round_asked = @screen is :shift(:asking(_, _)) | :drill(_, :asking(_, _))

pub fn press(event: KeyEvent) {
  claim never uses Storage.set except [game.make, study.make]

  match @screen {
    :shift(step) => game.make(keys.move_in(step, event) else return)
    :drill(_, step) => study.make(keys.move_in(step, event) else return)
    :welcome | :slip_book => {}
  }
}
