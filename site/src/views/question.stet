// Asks before a game that's under way is replaced.
import widgets/dialog { AlertDialog }
import ../session
import ../turn

// Stet drops the second half of a double click, but a key's would land on Keep playing.
pub action sit_out_double_press() {
  restart if running

  await sleep(500ms)
}

pub view Question() {
  <AlertDialog class="question" aria-labelledby="question" on.close={session.open_board()}>
    <p id="question">"Start a new game? This one will be lost."</p>
    <div class="answers">
      <button
        type="button"
        class="chunky go"
        autofocus
        on.click={
          if event.click_count > 0 or not sit_out_double_press.running { session.open_board() }
        }
      >
        "Keep playing"
      </button>
      <button type="button" class="chunky bold" on.click={turn.start_over()}>"Start over"</button>
    </div>
  </AlertDialog>
}
