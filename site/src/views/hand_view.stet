import ../numbers { Number }
import ../session

pub view HandView() {
  <section class="hand" aria-label="Hand">
    for slot, card in session.game.hand(:first) key slot {
      <Card key={card} card={card}/>
    }
  </section>
}

view Card(card: Number) {
  <button class="plain playing-card" aria-label="Card {card}"><span>"{card}"</span></button>
}

pub view Pile() {
  left = session.game.cards_left()

  <p class="playing-card face-down pile">
    <b>"{left}"</b>
    if left == 1 { " card left" } else { " cards left" }
  </p>
}
