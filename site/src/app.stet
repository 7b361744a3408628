import storage
import widgets/dialog
import widgets/tooltips
import ./asking { Asking }
import ./drilling { Drilling }
import ./game
import ./kept_book
import ./kept_shift
import ./masthead { Masthead }
import ./revealing { Revealing }
import ./slip_book { SlipBook }
import ./sound { Speaker, WebAudio }
import ./study
import ./summary { Summary }
import ./welcome { Welcome }

with Speaker = WebAudio {}

claim before kept_book.clear() { dialog.confirm returned true }

// Going on with a shift, or looking back at a round, shows a guess again without giving it.
claim never uses kept_book.enter except [game.answer]

live other_tabs = storage.watch(kept_shift.key, on.outside_change: game.give_way_to_other_tabs())

view Page() {
  // Keys are heard out here, so that they work wherever the focus is.
  <div
    class="workshop light"
    on.keydown={if study.drill is none { game.press(event) } else { study.press(event) }}
  >
    <Masthead/>
    if study.drill is some(drill) {
      <Drilling drill={drill}/>
    } else if study.is_book_open {
      <SlipBook book={kept_book.latest}/>
    } else {
      <Playing/>
    }
    <dialog.ConfirmDialog/>
    <tooltips.Tooltips/>
  </div>
}

view Playing() {
  match game.screen {
    :summary => <Summary shift={game.shift}/>
    :welcome => <Welcome/>
    :asking(round) => <Asking
      key={round.topic}
      round={round}
      notches={game.notches}
      timer={if game.shift.is_timed { game.timer } else { none }}
      on.choose={game.set_notches(value)}
      on.answer={game.answer()}
      on.tick={game.tick(value)}
    />
    :revealing(attempt) => <Revealing
      key={attempt.round.topic}
      attempt={attempt}
      onward={if game.shift.is_over() { "See the day book" } else { "Next round" }}
      on.verdict={game.show_verdict()}
      on.leave={game.go_on()}
    />
  }
}
