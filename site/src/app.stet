import ./art/scenery { Scenery }
import ./session
import ./views/board { Board }
import ./views/results { Results }
import ./views/welcome { Welcome }

view Page() {
  <div class="farm light">
    <Scenery/>
    if not session.is_on_board {
      <Welcome/>
    } else if session.game.is_over() {
      <Results/>
    } else {
      <Board/>
    }
  </div>
}
