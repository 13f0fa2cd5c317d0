// What an egg looks like as it leaves the nest.
import ../art/birds { Chick }
import ../art/shell { Shell }
import ../game { Seat }
import ../numbers { Number, is_prime }

pub view Cracking(number: Number) {
  <span class="shaking">
    <span class="left half"><Shell number={number}/></span>
    <span class="right half"><Shell number={number}/></span>
  </span>
}

pub view Captured(number: Number, by: Seat) {
  if is_prime(number) {
    <span class="shaking">
      <span class="hatchling to-{by.name}"><Chick prime={number}/></span>
      <span class="top half"><Shell number={number}/></span>
      <span class="bottom half"><Shell number={number}/></span>
    </span>
  } else {
    <span class="rolling to-{by.name}"><Shell number={number}/></span>
  }
}
