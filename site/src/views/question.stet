// Asks before a game that's under way is replaced, or a chart is cleared.
import widgets/dialog { AlertDialog }
import ../charts
import ../dealing
import ../double_press { question_wait }
import ../game { Seat }
import ../screens
import ../words

pub view Question() {
  <Ask
    keep="Keep playing"
    lose="Start over"
    on.escape={screens.escape_question()}
    on.keep={screens.open_board()}
    on.lose={dealing.start_over()}
  >
    "Start a new game? This one will be lost."
  </Ask>
}

pub view ClearQuestion(player: Seat, on.answer) {
  <Ask
    keep="Keep it"
    lose="Clear it"
    on.escape={on.answer()}
    on.keep={on.answer()}
    on.lose={
      charts.clear(player)
      on.answer()
    }
  >
    "Clear {words.chart_title(player)}?"
  </Ask>
}

view Ask(keep: Str, lose: Str, children: view(), on.escape, on.keep, on.lose) {
  live wait = question_wait()

  <AlertDialog class="question" aria-labelledby="question" on.close={on.escape()}>
    <p id="question">children()</p>
    // A press may begin early and end late, and one that Stet drops as a double has no click.
    <div
      class="answers"
      on.pointerdown={@wait.note_press()}
      on.pointerup={@wait.note_press()}
      on.keydown={if event.key == " " { @wait.note_press() }}
      on.click={@wait.note_press()}
    >
      <button type="button" class="chunky go" autofocus on.click={if @wait.is_over { on.keep() }}>
        {keep}
      </button>
      <button type="button" class="chunky bold" on.click={if @wait.is_over { on.lose() }}>
        {lose}
      </button>
    </div>
  </AlertDialog>
}
