// The question that's asked before a shift is thrown away. `dialog.confirm` won't do, since the
// words have to change if a round runs out behind them.
import widgets/dialog
import ./game

pub view LeaveQuestion(is_over: Bool, on.stay, on.leave) {
  <dialog.AlertDialog
    class="confirm"
    aria-labelledby="leave-title"
    aria-describedby="leave-detail"
    on.close={on.stay()}
  >
    <h2 id="leave-title">"Leave this shift?"</h2>
    <p id="leave-detail">
      if is_over { "Its day book will be lost." } else { "Its score will be lost." }
      if game.is_clock_running { " The clock is still running." }
    </p>
    <div class="confirm-buttons">
      <button type="button" autofocus on.click={on.stay()}>"Stay"</button>
      <button type="button" class="primary" on.click={on.leave()}>"Leave"</button>
    </div>
  </dialog.AlertDialog>
}
