// What a player can do with a hand and a nest.
import json { Json }
import ./nest { Egg }
import ./numbers { Number, factor_pairs }

pub const hand_size = 4

// A card's place in a hand.
pub type Slot = Int where 0 <= it < hand_size
pub type Hand = [Number; hand_size]

pub type Move =
  | capture(slot: Slot, ids: List<Int>)
  | crack(id: Int, factor: Number)
  | lay(slot: Slot)

pub Move is Json

// The groups of eggs that multiply to a card. Of groups with the same numbers, only one is listed.
pub fn groups_making(card: Number, eggs: [Egg]) -> List<List<Egg>> {
  sorted_groups_making(card, eggs.sorted_by(egg => egg.number))
}

fn sorted_groups_making(target: Int, eggs: [Egg]) -> List<List<Egg>> {
  if target == 1 { return [[]] }

  var groups = List<List<Egg>>()
  for at, egg in eggs {
    is_repeat = at > 0 and eggs[at - 1].number == egg.number
    if is_repeat or target % egg.number != 0 { continue }
    for rest in sorted_groups_making(target / egg.number, eggs[at + 1..]) {
      groups.push([egg] + rest)
    }
  }

  groups
}

fn captures_and_cracks(hand: Hand, eggs: [Egg]) -> List<Move> {
  var found = List<Move>()
  for slot, card in hand {
    for group in groups_making(card, eggs) { found.push(:capture(slot, group.map(egg => egg.id))) }
  }

  for egg in eggs {
    for (factor, _) in factor_pairs(egg.number) { found.push(:crack(egg.id, factor)) }
  }

  found
}

// A player who can neither capture nor crack has to lay a card in the nest, as a new egg.
pub fn is_stuck(hand: Hand, eggs: [Egg]) -> Bool { captures_and_cracks(hand, eggs).is_empty() }

pub fn legal_moves(hand: Hand, eggs: [Egg]) -> List<Move> {
  claim not result.is_empty()

  found = captures_and_cracks(hand, eggs)
  if found.is_empty() { List.filled_by(hand_size, slot => Move.lay(slot)) } else { found }
}
