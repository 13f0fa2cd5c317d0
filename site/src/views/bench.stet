// The strip under the nest, where a move is put together.
import ../double_press
import ../turn
import ./splits { Splits }

pub view Bench() {
  <section
    class="bench"
    aria-label="Your move"
    tabindex="-1"
    on.pointerdown={double_press.begin_bench_press()}
    on.keydown={if not event.repeat { double_press.begin_bench_press() }}
  >
    if turn.is_covered and turn.stage == :picking {
      <button class="chunky go" autofocus on.click={turn.show_cards()}>"Show my cards"</button>
    } else if turn.stage is :splitting(egg) {
      <Splits egg={egg}/>
    } else {
      if turn.stage is :showing(:cracked(left, right)) {
        <CrackEquation left={left.number} right={right.number}/>
      } else if turn.is_laying {
        <p class="equation"><PickedCard/></p>
      } else {
        <Equation/>
      }
      <Actions/>
    }
  </section>
}

view Actions() {
  <div class="actions">
    if turn.must_lay {
      <button class="chunky go" aria-disabled={not turn.can_pick} on.click={turn.lay()}>
        "Lay an egg"
      </button>
    } else {
      <button class="chunky go" aria-disabled={not turn.can_pick} on.click={turn.capture()}>
        "Capture"
      </button>
      <button class="chunky bold" aria-disabled={not turn.can_pick} on.click={turn.start_crack()}>
        "Crack"
      </button>
    }
    <button class="chunky" aria-disabled={not turn.can_pick} on.click={turn.hint()}>"Hint"</button>
  </div>
}

// The product isn't shown, since working it out is the player's job.
view Equation() {
  <p class="equation" class.long={turn.picked_eggs.size > 4}>
    for index, egg in turn.picked_eggs {
      if index > 0 { " × " }
      <span class="factor">"{egg.number}"</span>
    }
    if turn.picked_eggs.is_empty() {
      <span class="factor blank">"?"</span> " × " <span class="factor blank">"?"</span>
    }
    if turn.is_refused { " ≠ " } else { " = " }
    <PickedCard/>
  </p>
}

view PickedCard() {
  if turn.picked_card is some(card) {
    <span class="target">"{card}"</span>
  } else {
    <span class="target blank">"?"</span>
  }
}

view CrackEquation(left: Int, right: Int) {
  <p class="equation">
    <span class="factor">"{left * right}"</span>
    " = "
    <span class="factor">"{left}"</span>
    " × "
    <span class="factor">"{right}"</span>
  </p>
}
