// Asks before a game that's under way is replaced, or a chart is cleared.
import widgets/dialog { AlertDialog }
import ../charts
import ../game { Seat }
import ../session
import ../turn
import ../words

// A button that may raise a question calls this first. Stet drops the second half of a double
// click, but a key's would land on the answer that has the focus.
pub fn note_press(click_count: Int) {
  is_by_key = click_count == 0
  if is_by_key { sit_out_double_press() }
}

action sit_out_double_press() {
  restart if running

  await sleep(500ms)
}

pub view Question() {
  <Ask
    keep="Keep playing"
    lose="Start over"
    on.keep={session.open_board()}
    on.lose={turn.start_over()}
  >
    "Start a new game? This one will be lost."
  </Ask>
}

pub view ClearQuestion(player: Seat, on.answer) {
  <Ask
    keep="Keep it"
    lose="Clear it"
    on.keep={on.answer()}
    on.lose={
      charts.clear(player)
      on.answer()
    }
  >
    "Clear {words.chart_title(player)}?"
  </Ask>
}

view Ask(keep: Str, lose: Str, children: view(), on.keep, on.lose) {
  <AlertDialog class="question" aria-labelledby="question" on.close={on.keep()}>
    <p id="question">children()</p>
    <div class="answers">
      <button
        type="button"
        class="chunky go"
        autofocus
        on.click={if event.click_count > 0 or not sit_out_double_press.running { on.keep() }}
      >
        {keep}
      </button>
      <button type="button" class="chunky bold" on.click={on.lose()}>{lose}</button>
    </div>
  </AlertDialog>
}
