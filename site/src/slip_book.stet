// The slip book's page: what the latest guesses came to, and how to avoid each slip.
import icons { Icon }
import ./blame { Slip }
import ./book { Book }
import ./game
import ./slip_sketch { SlipSketch }
import ./study
import ./topic { drill_length }

pub view SlipBook(book: Book) {
  <main>
    // The ticket has the focus, so that the keys scroll it.
    <section class="ticket" tabindex="-1" autofocus>
      <header>
        <h2>"Your slips"</h2>
        <button on.click={study.close_book()}>
          <Icon name={icons.arrow_left}/>
          if game.step is some(:ended) { "Back to the day book" } else { "Back to the start" }
        </button>
      </header>
      <p class="extent">
        match book.marks.size {
          0 => "No guesses yet. Each one that you give in a shift is entered here."
          1 => "From your last guess."
          else => "From your last {book.marks.size} guesses."
        }
      </p>
      <ul class="tally">
        <li><strong>"{book.count(:right)}"</strong>" right"</li>
        <li>
          misses = book.count(:other_miss)
          <strong>"{misses}"</strong>
          if misses == 1 { " other miss" } else { " other misses" }
        </li>
      </ul>
      <ol class="slips">
        for slip in book.ranked() {
          <Entry slip={slip} book={book}/>
        }
      </ol>
      <button class="clear" on.click={study.ask_to_clear()}>"Clear the book"</button>
    </section>
  </main>
}

view Entry(slip: Slip, book: Book) {
  live is_usual = book.usual_slip() == slip

  <li class.usual={@is_usual}>
    <SlipSketch slip={slip}/>
    <hgroup>
      if @is_usual { <p class="eyebrow">"Your usual slip"</p> }
      <h3>"{slip.title} "<span class="count">"{book.count(:slip(slip))}"</span></h3>
      if book.drilled.get(slip) is some(right) {
        <p class="drilled">"Last drill: "<span>"{right} of {drill_length} right"</span></p>
      }
    </hgroup>
    <p class="advice">{slip.advice}</p>
    <button class="drill" aria-label="Drill: {slip.title}" on.click={study.start_drill(slip)}>
      "Drill"
    </button>
  </li>
}
