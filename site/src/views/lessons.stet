// The rules, in three pictures.
import ../art/birds { Chick }
import ../art/shell { Shell }

pub view Lessons() {
  <section aria-label="How to play">
    <article>
      <div class="example" aria-hidden="true">
        <span><Shell number={3}/></span>"×"<span><Shell number={4}/></span>"="<b>"12"</b>
      </div>
      <h2>"Capture"</h2>
      <p>"Play a card to take any eggs that multiply to make it. One matching egg works too."</p>
    </article>
    <article>
      <div class="example" aria-hidden="true">
        <span><Shell number={10}/></span>
        "="
        <span><Shell number={2}/></span>
        "×"
        <span><Shell number={5}/></span>
      </div>
      <h2>"Or crack"</h2>
      <p>
        "Split an egg into two factors for your next turn. Careful: the other player goes first!"
      </p>
    </article>
    <article>
      <div class="example" aria-hidden="true">
        <span><Shell number={2}/></span>"→"<span class="hatched"><Chick prime={2}/></span>
      </div>
      <h2>"Hatch"</h2>
      <p>"Golden eggs are primes. They never crack, but each one you capture becomes a chick."</p>
    </article>
    <footer>
      "The hen keeps the nest full. When the pile of cards runs out, whoever has more chicks wins."
    </footer>
  </section>
}
