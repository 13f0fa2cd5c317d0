// A player's portrait, score and chicks.
import ../art/birds { Chick }
import ../art/faces { Face }
import ../game { Seat }
import ../session
import ../words

pub view Coop(seat: Seat) {
  brood = session.game.brood(seat)
  is_in_play = not session.game.is_over()

  <section
    class="coop {seat.name}"
    class.in-play={is_in_play}
    class.has-turn={is_in_play and session.game.to_move == seat}
    aria-label={session.name_at(seat)}
  >
    <header>
      <div class="portrait"><Face rival={session.rival} seat={seat}/></div>
      <h2>{session.name_at(seat)}</h2>
      <p class="score">{words.count_chicks(brood.size)}</p>
    </header>
    <div class="brood" class.crowded={brood.size > 12}>
      for index, prime in brood key index {
        <span class="chick">
          <span style.animation-delay="{index * 730 % 4000}ms"><Chick prime={prime}/></span>
        </span>
      }
      if brood.is_empty() { <small>"Golden eggs hatch here."</small> }
    </div>
  </section>
}
