import ./art/scenery { Scenery }
import ./session
import ./views/board { Board }
import ./views/welcome { Welcome }

view Page() {
  <div class="farm light">
    <Scenery/>
    if session.is_on_board { <Board/> } else { <Welcome/> }
  </div>
}
