// A drill's screens: its rounds, which are a shift's without the clock, and its end.
import ./drill { Drill }
import ./finding
import ./rounds { Rounds }
import ./slip_sketch { SlipSketch }
import ./step { Step }
import ./study
import ./topic { drill_length }

pub view Drilling(drill: Drill, step: Step) {
  <Rounds
    step={step}
    is_over={drill.is_over()}
    to_ending="See how you did"
    remark={if step is :revealing(attempt, _) { finding.about_trap(drill, attempt) } else { none }}
    on.move={study.make(value)}
  >
    <Ending drill={drill}/>
  </Rounds>
}

view Ending(drill: Drill) {
  <main class="ending" tabindex="-1" autofocus>
    <section class="ticket">
      <hgroup><p class="eyebrow">"The drill is done"</p><h2>{drill.slip.title}</h2></hgroup>
      <SlipSketch slip={drill.slip}/>
      <ul class="drill-tally">
        <li><strong>"{drill.right_count()}"</strong>" of {drill_length} right"</li>
        <li><strong>"{drill.caught_count()}"</strong>" caught"</li>
      </ul>
      <p class="advice">{drill.slip.advice}</p>
      <footer>
        <button class="primary" on.click={study.start_drill(drill.slip)}>"Drill again"</button>
        <button on.click={study.open_book()}>"Your slips"</button>
      </footer>
    </section>
  </main>
}
