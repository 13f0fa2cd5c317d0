// Asks before a game that's under way is replaced, or a chart is cleared.
import widgets/dialog { AlertDialog }
import ../charts
import ../game { Seat }
import ../session
import ../turn
import ../words

pub view Question() {
  <Ask
    keep="Keep playing"
    lose="Start over"
    on.escape={session.open_board()}
    on.keep={turn.carry_on()}
    on.lose={turn.start_over()}
  >
    "Start a new game? This one will be lost."
  </Ask>
}

pub view ClearQuestion(player: Seat, on.answer) {
  <Ask
    keep="Keep it"
    lose="Clear it"
    on.escape={on.answer()}
    on.keep={on.answer()}
    on.lose={
      charts.clear(player)
      on.answer()
    }
  >
    "Clear {words.chart_title(player)}?"
  </Ask>
}

// The answers appear under the finger that asked, and take the focus. So neither counts until half
// a second has gone by without a press on one.
view Ask(keep: Str, lose: Str, children: view(), on.escape, on.keep, on.lose) {
  var is_ready = false
  var early_presses = 0

  task wait_for_pause {
    restart on @early_presses

    await sleep(turn.double_press_time)
    @is_ready = true
  }

  fn note_press() {
    if not @is_ready { @early_presses += 1 }
  }

  <AlertDialog class="question" aria-labelledby="question" on.close={on.escape()}>
    <p id="question">children()</p>
    // A press may begin early and end late, and one that Stet drops as a double has no click.
    <div
      class="answers"
      on.pointerdown={note_press()}
      on.pointerup={note_press()}
      on.keydown={if event.key == " " { note_press() }}
      on.click={note_press()}
    >
      <button type="button" class="chunky go" autofocus on.click={if @is_ready { on.keep() }}>
        {keep}
      </button>
      <button type="button" class="chunky bold" on.click={if @is_ready { on.lose() }}>
        {lose}
      </button>
    </div>
  </AlertDialog>
}
