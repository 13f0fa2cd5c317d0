// What a player can do with a hand and a nest.
import json { Json }
import ./nest { Egg }
import ./numbers { Number, factor_pairs, order_keeps_product, product, product_without }

pub const hand_size = 4

// A card's place in a hand.
pub type Slot = Int where 0 <= it < hand_size
pub type Hand = [Number; hand_size]

pub type Move =
  | capture(slot: Slot, ids: List<Int>)
  | crack(id: Int, factor: Number)
  | lay(slot: Slot)

pub Move is Json

// The numbers on the eggs that a capture names.
pub spec fn chosen(eggs: [Egg], ids: [Int]) -> [Number] {
  eggs.filter(egg => ids.has(egg.id)).map(egg => egg.number)
}

pub spec fn captures_or_cracks(move: Move, hand: Hand, eggs: [Egg]) -> Bool {
  match move {
    :capture(slot, ids) => product(chosen(eggs, ids)) == hand[slot]
    :crack(id, factor) => any egg in eggs {
      egg.id == id and egg.number % factor == 0 and factor < egg.number
    }
    :lay(_) => false
  }
}

spec fn numbers_of(eggs: [Egg]) -> [Number] { eggs.map(egg => egg.number) }

// The group is made of these eggs, in any order, and uses none of them twice.
spec fn is_drawn_from(group: [Egg], eggs: [Egg]) -> Bool {
  every egg: Egg { group.count_of(egg) <= eggs.count_of(egg) }
}

spec fn makes(group: [Egg], target: Int, eggs: [Egg]) -> Bool {
  product(numbers_of(group)) == target and is_drawn_from(group, eggs)
}

// The groups of eggs that multiply to a card. Of groups with the same numbers, only one is listed.
pub fn groups_making(card: Number, eggs: [Egg]) -> List<List<Egg>> {
  claim every group in result { makes(group, card, eggs) }

  sorted_groups_making(card, eggs.sorted_by(egg => egg.number))
}

fn sorted_groups_making(target: Int, eggs: [Egg]) -> List<List<Egg>> {
  claim every group in result { makes(group, target, eggs) }

  if target == 1 { return [[]] }

  var groups = List<List<Egg>>()
  for at, egg in eggs {
    invariant every group in groups { makes(group, target, eggs) }

    is_repeat = at > 0 and eggs[at - 1].number == egg.number
    if is_repeat or target % egg.number != 0 { continue }
    for rest in sorted_groups_making(target / egg.number, eggs[at + 1..]) {
      invariant every group in groups { makes(group, target, eggs) }

      proof egg_joins_group(eggs, at, rest, target)
      groups.push([egg] + rest)
    }
  }

  groups
}

fn captures_and_cracks(hand: Hand, eggs: [Egg]) -> List<Move> {
  proved require eggs.all_distinct(egg => egg.id)
  claim every move in result { captures_or_cracks(move, hand, eggs) }

  var found = List<Move>()
  for slot, card in hand {
    for group in groups_making(card, eggs) {
      proof ids_name_group(group, eggs)
      found.push(:capture(slot, group.map(egg => egg.id)))
    }
  }

  for egg in eggs {
    for (factor, _) in factor_pairs(egg.number) { found.push(:crack(egg.id, factor)) }
  }

  found
}

// A player who can neither capture nor crack has to lay a card in the nest, as a new egg.
pub fn is_stuck(hand: Hand, eggs: [Egg]) -> Bool {
  proved require eggs.all_distinct(egg => egg.id)

  captures_and_cracks(hand, eggs).is_empty()
}

pub fn legal_moves(hand: Hand, eggs: [Egg]) -> List<Move> {
  proved require eggs.all_distinct(egg => egg.id)
  claim not result.is_empty()

  found = captures_and_cracks(hand, eggs)
  if found.is_empty() { List.filled_by(hand_size, slot => Move.lay(slot)) } else { found }
}

proof fn ids_name_group(group: [Egg], eggs: [Egg]) {
  require eggs.all_distinct(egg => egg.id) and is_drawn_from(group, eggs)
  claim product(chosen(eggs, group.map(egg => egg.id))) == product(numbers_of(group))

  ids = group.map(egg => egg.id)
  prove every egg in group { eggs.has(egg) }
  prove every egg in eggs { ids.has(egg.id) == group.has(egg) }
  prove every egg: Egg { eggs.count_of(egg) <= 1 }
  prove is_permutation(eggs.filter(egg => ids.has(egg.id)), group)
  order_keeps_product(chosen(eggs, ids), numbers_of(group))
}

proof fn egg_joins_group(eggs: [Egg], at: Int, rest: [Egg], target: Int) {
  require 0 <= at < eggs.size and target % eggs[at].number == 0
  require makes(rest, target / eggs[at].number, eggs[at + 1..])
  claim makes([eggs[at]] + rest, target, eggs)

  product_without(numbers_of([eggs[at]] + rest), 0)
  prove numbers_of([eggs[at]] + rest)[1..] == numbers_of(rest)
  prove eggs == eggs[..at] + [eggs[at]] + eggs[at + 1..]
}
