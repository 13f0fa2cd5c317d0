// The last screen: who won, and the multiplications that each player found.
import ../dealing
import ../game { Seat }
import ../screens
import ../session
import ../words
import ./chart_view { ChartButton }
import ./coop { Coop }
import ./save_notice { SaveNotice }

pub view Results() {
  winner = session.game.winner()

  <main class="results">
    <Confetti/>
    <SaveNotice/>
    <h1 tabindex="-1" autofocus>
      if winner is some(seat) { "{session.name_at(seat)} won!" } else { "It's a tie!" }
    </h1>
    <div class="players">
      for seat in Seat.all {
        <div class="player" class.winner={winner == seat}>
          <Coop seat={seat}/><Facts seat={seat}/>
        </div>
      }
    </div>
    <div class="again">
      <button class="chunky go" on.click={dealing.start_game(session.rival, session.game.level)}>
        "Play again"
      </button>
      <ChartButton rival={session.rival}/>
      <button class="chunky" on.click={screens.open_menu()}>"Menu"</button>
    </div>
  </main>
}

view Facts(seat: Seat) {
  <h3>"Multiplications found"</h3>
  <ul class="facts {seat.name}">
    for fact in words.facts_found(session.game.turns, seat) { <li>{fact}</li> }
  </ul>
}

view Confetti() {
  <div class="confetti" aria-hidden="true">
    for piece in 0..48 {
      <i
        style.left="{piece * 37 % 100}%"
        style.background-color="hsl({piece * 47} 85% 65%)"
        style.animation-delay="{piece * piece * 131 % 2200}ms"
      ></i>
    }
  </div>
}
