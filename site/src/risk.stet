// What one player can see, and what that says about the other player's next turn.
import ./moves { Hand, groups_making, hand_size }
import ./nest { Egg, Nest, chicks_in }
import ./numbers { Number }

pub data Sight {
  nest: Nest,
  hand: Hand,
  // Each of these is in the other hand or in the pile, and a sight doesn't say which.
  unseen: List<Number>,
  // How many more chicks this player has than the other.
  lead: Int = 0,
} where unseen.size >= hand_size

pub fn most_chicks(card: Number, eggs: [Egg]) -> Int {
  groups_making(card, eggs).map(group => chicks_in(group).size).max() else 0
}

// The chance that a hand dealt from the unseen cards has at least one of some wanted ones.
pub fn chance_of_holding(wanted: Int, unseen: Int) -> F64 {
  require hand_size <= unseen and 0 <= wanted <= unseen

  var chance_of_none = 1.0
  for dealt in 0..hand_size {
    chance_of_none *= F64(max(unseen - wanted - dealt, 0)) / F64(unseen - dealt)
  }

  1.0 - chance_of_none
}

// The chicks that a hand's best capture hatches, averaged over every hand of unseen cards. That's
// the chance of at least one chick, plus the chance of at least two, and so on.
pub fn expected_gift(eggs: [Egg], unseen: [Number]) -> F64 {
  hauls = unseen.map(card => most_chicks(card, eggs))
  var expected = 0.0
  for least in 1..=(hauls.max() else 0) {
    expected += chance_of_holding(hauls.count(haul => haul >= least), unseen.size)
  }

  expected
}

// The unseen cards that would hatch more chicks after a crack than they would now.
pub fn Sight.cards_helped_by(self, id: Int, factor: Number) -> List<Number> {
  var after = copy @nest
  _ = after.crack(id, factor) catch _ { panic("only a legal crack can be judged") }
  @unseen.filter(card => most_chicks(card, after.eggs) > most_chicks(card, @nest.eggs))
}
