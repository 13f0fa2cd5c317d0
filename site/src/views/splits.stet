// The ways to crack an egg, each drawn as rows of dots and marked with its risk.
import ../nest { Egg }
import ../numbers { Number, factor_pairs }
import ../risk { chance_of_holding }
import ../turn
import ../words

pub view Splits(egg: Egg) {
  <div class="splits" on.keydown.escape={turn.go_to_picking()}>
    for index, (factor, other) in factor_pairs(egg.number) key factor {
      helped = turn.sight.cards_helped_by(egg.id, factor)
      chance = chance_of_holding(helped.size, turn.sight.unseen.size)

      <button class="chunky way" autofocus={index == 0} on.click={turn.crack_into(factor)}>
        <Dots rows={factor} columns={other}/>
        <b>"{factor} × {other} "</b>
        <small class.some-risk={chance > 0.0} class.high-risk={chance >= 0.5}>
          {words.risk_label(chance)}
        </small>
      </button>
    }
    <button class="chunky" on.click={turn.back_out_of_crack()}>"Back"</button>
  </div>
}

view Dots(rows: Number, columns: Number) {
  <svg viewBox="-0.5 -0.5 {columns} {rows}" style.max-width="{columns * 13}px" aria-hidden="true">
    for dot in 0..rows * columns { <circle cx={dot % columns} cy={dot / columns} r="0.42"/> }
  </svg>
}
