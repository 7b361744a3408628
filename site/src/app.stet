import storage
import widgets/dialog
import widgets/tooltips
import ./drilling { Drilling }
import ./game
import ./kept_book
import ./kept_shift
import ./masthead { Masthead }
import ./rounds { Rounds }
import ./showing
import ./slip_book { SlipBook }
import ./sound { Speaker, WebAudio }
import ./step { Step }
import ./summary { Summary }
import ./welcome { Welcome }

with Speaker = WebAudio {}

claim before kept_book.clear() { dialog.confirm returned true }

// Going on with a shift, or looking back at a round, shows a guess again without giving it.
claim never uses kept_book.enter except [game.answer]

live other_tabs = storage.watch(kept_shift.key, on.outside_change: game.give_way_to_other_tabs())

view Page() {
  // Keys are heard out here, so that they work wherever the focus is.
  <div class="workshop light" on.keydown={showing.press(event)}>
    <Masthead/>
    match showing.screen {
      :welcome => <Welcome/>
      :shift(step) => <Playing step={step}/>
      :slip_book => <SlipBook book={kept_book.latest}/>
      :drill(drill, step) => <Drilling drill={drill} step={step}/>
    }
    <dialog.ConfirmDialog/>
    <tooltips.Tooltips/>
  </div>
}

view Playing(step: Step) {
  <Rounds
    step={step}
    is_over={game.shift.is_over()}
    to_ending="See the day book"
    timer={if game.shift.is_timed { game.timer } else { none }}
    on.move={game.make(value)}
    on.tick={game.tick(value)}
  >
    <Summary shift={game.shift}/>
  </Rounds>
}
