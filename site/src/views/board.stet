// The screen on which a game is played.
import ./hand_view { HandView, Pile }
import ./nest_view { NestView }

pub view Board() {
  <main class="board">
    <header><h1>"Crack the Number Eggs"</h1></header>
    <div class="middle"><NestView/></div>
    <div class="cards"><HandView/><Pile/></div>
  </main>
}
