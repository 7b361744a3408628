// The end of a shift: its total, and each round's guess beside its answer.
import fields
import icons { Icon }
import extra/data_table
import ./best_score
import ./game
import ./kept_book
import ./outlines
import ./puzzle { Question }
import ./ratio { Ratio }
import ./ruled_table { RuledTable }
import ./scoring
import ./shift { Attempt, Shift, perfect_total }
import ./study
import ./wording

data Line { index: Int, title: Text, guess: Text, answer: Text, verdict: Text, points: Int }
Line is fields.Fields

fn line_for(attempt: Attempt) -> Line {
  question = attempt.round.puzzle.question
  suspect = attempt.suspects().first()
  Line {
    index: attempt.round.number() - 1,
    title: "{attempt.round.number()}. {attempt.round.topic.title()}",
    guess: attempt.guess.map(it => brief(question, it)) else "—",
    answer: brief(question, attempt.answer()),
    verdict: attempt.grade().title + (suspect.map(it => ", stage {it.stage + 1}?") else ""),
    points: attempt.points(),
  }
}

fn brief(question: Question, ratio: Ratio) -> Text {
  if question == :meeting {
    wording.turns(ratio)
  } else {
    "{wording.decimal(ratio)} {wording.arrow(ratio)}"
  }
}

pub view Summary(shift: Shift) {
  <main class="summary" tabindex="-1" autofocus>
    <section class="ticket result">
      <p class="eyebrow">
        "Bench No. {shift.bench}{if shift.is_timed { "" } else { " · Practice" }}"
      </p>
      <Medal total={shift.total()}/>
      <h2>{scoring.rank(shift.total())}</h2>
      if shift.is_timed and shift.deal == :from_link {
        <p class="no-record">"A shift from a link sets no record."</p>
      }
      if best_score.total is some(best) {
        <p class="best">"Your best against the clock is {best}."</p>
      }
      if kept_book.latest.usual_slip() is some(slip) {
        <p class="habit">"Your usual slip: "<strong>{slip.title}</strong></p>
      }
      <footer>
        <button class="primary" on.click={game.start(is_timed: true)}>
          if shift.is_timed { "Start another shift" } else { "Start a shift against the clock" }
        </button>
        <button on.click={study.open_book()}>"Your slips"</button>
        <Share shift={shift}/>
      </footer>
    </section>
    <section class="ticket rounds">
      <hgroup><h2>"The day book"</h2><p>"Choose a round to run its machine again."</p></hgroup>
      <DayBook attempts={shift.attempts}/>
    </section>
  </main>
}

view Medal(total: Int) {
  <div class="medal">
    <svg viewBox="-39 -39 78 78" aria-hidden="true">
      <path d={outlines.gear(36)}/>
      <circle r="30"/>
    </svg>
    <p class="total"><strong>"{total}"</strong>" of {perfect_total}"</p>
  </div>
}

view DayBook(attempts: List<Attempt>) {
  live columns = [
    data_table.column("title", "Round", sortable: false),
    data_table.column("guess", "You said", sortable: false, numeric: true, cell_class: "guess"),
    data_table.column("answer", "Answer", sortable: false, numeric: true, cell_class: "answer"),
    data_table.column("verdict", "Verdict", sortable: false, cell_class: "remark"),
    data_table.column("points", "Points", sortable: false, numeric: true, cell_class: "earned"),
  ]
  live table = data_table.table(attempts.map(line_for), line => line.title, @columns)

  <RuledTable table={@table} label="Rounds" class="day-book">
    view cell(line, field) {
      if field == "title" {
        <button class="link" on.click={game.look_back(line.index)}>{line.title}</button>
      } else {
        "{@table.cell_text(line, field)}"
      }
    }
  </RuledTable>
}

view Share(shift: Shift) {
  var was_copied: Bool? = none
  var link = ""

  action share() {
    skip if running

    @link = "{game.page_address()}?bench={shift.bench}"
    how = if shift.is_timed { "" } else { " in practice" }
    @was_copied = await Clipboard.write(
      "Where the Chalk Marks Meet: I scored {shift.total()} of {perfect_total}{how}. Try the same machines: {@link}"
    )
  }

  <button on.click={share()}><Icon name={icons.link}/>"Challenge a friend"</button>
  <p class="shared" role="status">
    match @was_copied {
      none => "They get the same ten machines."
      some(true) => "Your score and a link have been copied."
      some(false) => "Send them this link: {@link}"
    }
  </p>
}
