import ../moves { Slot }
import ../numbers { Number }
import ../session
import ../turn

pub view HandView() {
  <section class="hand" aria-label="Hand">
    for slot, card in session.game.hand(session.viewer) key slot {
      if turn.is_covered {
        <div class="playing-card face-down"></div>
      } else {
        <Card key={card} card={card} place={slot}/>
      }
    }
  </section>
}

view Card(card: Number, place: Slot) {
  <button
    class="plain playing-card"
    aria-label="Card {card}"
    aria-pressed={turn.picked_slot == place and not session.is_pages_turn}
    aria-disabled={not turn.can_pick}
    on.click={turn.pick_card(place)}
  >
    <span>"{card}"</span>
  </button>
}

pub view Pile() {
  left = session.game.cards_left()

  <p class="playing-card face-down pile">
    <b>"{left}"</b>
    if left == 1 { " card left" } else { " cards left" }
  </p>
}
