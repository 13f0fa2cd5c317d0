import ./art/scenery { Scenery }
import ./views/board { Board }

view Page() {
  <div class="farm light">
    <Scenery/>
    <Board/>
  </div>
}
