import ./art/scenery { Scenery }
import ./game { Game }
import ./session
import ./speaker { Speaker, WebAudio }
import ./views/board { Board }
import ./views/results { Results }
import ./views/welcome { Welcome }

with Speaker = WebAudio {}

// No handler or task plays a move that it hasn't seen accepted in a preview.
claim before session.play(move) { Game.preview(move: move) returned some(_) }

view Page() {
  <div class="farm light">
    <Scenery/>
    if not session.is_on_board {
      <Welcome/>
    } else if session.game.is_over() {
      <Results/>
    } else {
      <Board/>
    }
  </div>
}
