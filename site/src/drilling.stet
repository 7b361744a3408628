// A drill's screens: its rounds, which are a shift's without the clock, and its end.
import ./asking { Asking }
import ./drill { Drill }
import ./finding
import ./revealing { Revealing }
import ./slip_sketch { SlipSketch }
import ./study
import ./topic { drill_length }

pub view Drilling(drill: Drill) {
  match study.step {
    :asking(round) => <Asking
      key={round.topic}
      round={round}
      notches={study.notches}
      timer={none}
      on.choose={study.set_notches(value)}
      on.answer={study.answer()}
    />
    :revealing(attempt) => <Revealing
      key={attempt.round.topic}
      attempt={attempt}
      remark={finding.about_trap(drill, attempt)}
      onward={if drill.is_over() { "See how you did" } else { "Next round" }}
      on.verdict={study.show_verdict()}
      on.leave={study.go_on()}
    />
    :ended => <Ending drill={drill}/>
  }
}

view Ending(drill: Drill) {
  <main class="ending" tabindex="-1" autofocus>
    <section class="ticket">
      <hgroup><p class="eyebrow">"The drill is done"</p><h2>{drill.slip.title}</h2></hgroup>
      <SlipSketch slip={drill.slip}/>
      <ul class="drill-tally">
        <li><strong>"{drill.right_count()}"</strong>" of {drill_length} right"</li>
        <li><strong>"{drill.caught_count()}"</strong>" caught"</li>
      </ul>
      <p class="advice">{drill.slip.advice}</p>
      <footer>
        <button class="primary" on.click={study.start_drill(drill.slip)}>"Drill again"</button>
        <button on.click={study.open_book()}>"Your slips"</button>
      </footer>
    </section>
  </main>
}
