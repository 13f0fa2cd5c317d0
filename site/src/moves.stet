// What a player can do with a hand and a nest.
import json { Json }
import ./nest { Egg }
import ./numbers { Number, factor_pairs, is_prime, order_keeps_product, product, product_without }

part proofs/moves

pub const hand_size = 4

// A card's place in a hand.
pub type Slot = Int where 0 <= it < hand_size
pub type Hand = [Number; hand_size]

pub type Move =
  | capture(slot: Slot, ids: List<Int>)
  | crack(id: Int, factor: Number)
  | lay(slot: Slot)

pub Move is Json

// The numbers on the eggs that a capture names.
pub spec fn chosen(eggs: [Egg], ids: [Int]) -> [Number] {
  eggs.filter(egg => ids.has(egg.id)).map(egg => egg.number)
}

pub spec fn captures_or_cracks(move: Move, hand: Hand, eggs: [Egg]) -> Bool {
  match move {
    :capture(slot, ids) => product(chosen(eggs, ids)) == hand[slot]
    :crack(id, factor) => any egg in eggs {
      egg.id == id and egg.number % factor == 0 and factor < egg.number
    }
    :lay(_) => false
  }
}

pub spec fn has_to_lay(hand: Hand, eggs: [Egg]) -> Bool {
  every move: Move { not captures_or_cracks(move, hand, eggs) }
}

// The rules' own word on a move, which owes nothing to the search below.
pub spec fn is_legal(move: Move, hand: Hand, eggs: [Egg]) -> Bool {
  if move is :lay(_) { has_to_lay(hand, eggs) } else { captures_or_cracks(move, hand, eggs) }
}

spec fn numbers_of(eggs: [Egg]) -> [Number] { eggs.map(egg => egg.number) }

// The group is made of these eggs, in any order, and uses none of them twice.
spec fn is_drawn_from(group: [Egg], eggs: [Egg]) -> Bool {
  every egg: Egg { group.count_of(egg) <= eggs.count_of(egg) }
}

spec fn makes(group: [Egg], target: Int, eggs: [Egg]) -> Bool {
  product(numbers_of(group)) == target and is_drawn_from(group, eggs)
}

// The numbers can be read off the eggs from first to last, skipping some.
spec fn has_in_order(eggs: [Egg], numbers: [Number]) -> Bool {
  if numbers.is_empty() { return true }
  if eggs.is_empty() { return false }
  has_in_order(eggs[1..], numbers)
    or (eggs[0].number == numbers[0] and has_in_order(eggs[1..], numbers[1..]))
}

spec fn lists(groups: [List<Egg>], numbers: [Number]) -> Bool {
  any group in groups { numbers_of(group) == numbers }
}

// The groups of eggs that multiply to a card. Of groups with the same numbers, only one is listed.
pub fn groups_making(card: Number, eggs: [Egg]) -> List<List<Egg>> {
  claim every group in result { makes(group, card, eggs) }

  // However a player could make the card, a group with those numbers is listed.
  claim every ids: List<Int> {
    if product(chosen(eggs, ids)) == card {
      any group in result { is_permutation(numbers_of(group), chosen(eggs, ids)) }
    }
  }

  sorted = eggs.sorted_by(egg => egg.number)
  groups = sorted_groups_making(card, sorted)
  prove every ids: List<Int> {
    if product(chosen(eggs, ids)) == card {
      lists(groups, chosen(sorted, ids)) and is_permutation(chosen(sorted, ids), chosen(eggs, ids))
    }
  } by {
    choice_is_in_order(sorted, ids)
    order_keeps_product(chosen(sorted, ids), chosen(eggs, ids))
  }

  groups
}

fn sorted_groups_making(target: Int, eggs: [Egg]) -> List<List<Egg>> {
  claim every group in result { makes(group, target, eggs) }
  claim every numbers: List<Number> {
    if product(numbers) == target and has_in_order(eggs, numbers) { lists(result, numbers) }
  }

  if target == 1 { return [[]] }

  var groups = List<List<Egg>>()
  for at, egg in eggs {
    invariant every group in groups { makes(group, target, eggs) }

    // A group that's still to be found lies further on, and starts with a number that's new.
    invariant every numbers: List<Number> {
      if product(numbers) == target and has_in_order(eggs, numbers) and not lists(groups, numbers) {
        has_in_order(eggs[at..], numbers) and (at == 0 or numbers[0] != eggs[at - 1].number)
      }
    }

    prove every numbers: List<Number> {
      if product(numbers) == target {
        numbers.size > 0
          and target % numbers[0] == 0
          and product(numbers[1..]) == target / numbers[0]
      }
    } by {
      first_is_a_factor(numbers)
    }

    is_repeat = at > 0 and eggs[at - 1].number == egg.number
    if is_repeat or target % egg.number != 0 { continue }
    spec before = groups
    rests = sorted_groups_making(target / egg.number, eggs[at + 1..])
    for done, rest in rests {
      invariant every numbers: List<Number> {
        if lists(before, numbers)
            or (numbers.size > 0
              and numbers[0] == egg.number
              and lists(rests[..done], numbers[1..])) {
          lists(groups, numbers)
        }
      }

      proof egg_joins_group(eggs, at, rest, target)
      groups.push([egg] + rest)
    }

    prove every numbers: List<Number> {
      if product(numbers) == target
          and has_in_order(eggs[at..], numbers)
          and numbers[0] == egg.number {
        lists(rests, numbers[1..])
      }
    } by {
      rest_is_in_order(eggs[at..], numbers)
    }
  }

  groups
}

// Among these moves is each crack, smaller factor first.
spec fn has_cracks(moves: [Move], eggs: [Egg]) -> Bool {
  every egg in eggs {
    every small: Number {
      every large: Number {
        if small <= large and small * large == egg.number { moves.has(:crack(egg.id, small)) }
      }
    }
  }
}

// One of these moves plays this slot's card on eggs that have these numbers.
spec fn has_capture(moves: [Move], slot: Int, numbers: [Number], eggs: [Egg]) -> Bool {
  any move in moves {
    move is :capture(played, ids) and played == slot and is_permutation(chosen(eggs, ids), numbers)
  }
}

spec fn has_captures(moves: [Move], cards: [Number], eggs: [Egg]) -> Bool {
  every slot, card in cards {
    every ids: List<Int> {
      if product(chosen(eggs, ids)) == card { has_capture(moves, slot, chosen(eggs, ids), eggs) }
    }
  }
}

fn captures_and_cracks(hand: Hand, eggs: [Egg]) -> List<Move> {
  proved require eggs.all_distinct(egg => egg.id)
  claim every move in result { captures_or_cracks(move, hand, eggs) }
  claim result.is_empty() == has_to_lay(hand, eggs)
  claim has_captures(result, hand, eggs)
  claim has_cracks(result, eggs)

  var found = List<Move>()
  for slot, card in hand {
    invariant has_captures(found, hand[..slot], eggs)
    invariant if found.is_empty() {
      every tried in 0..slot {
        every ids: List<Int> { product(chosen(eggs, ids)) != hand[tried] }
      }
    }

    groups = groups_making(card, eggs)
    for done, group in groups {
      invariant has_captures(found, hand[..slot], eggs)
      invariant every listed in groups[..done] {
        has_capture(found, slot, numbers_of(listed), eggs)
      }

      proof ids_name_group(group, eggs)
      found.push(:capture(slot, group.map(egg => egg.id)))
    }
  }

  spec captures = found
  for at, egg in eggs {
    invariant has_captures(found, hand, eggs) and has_cracks(found, eggs[..at])
    invariant if found.is_empty() {
      captures.is_empty() and every tried in eggs[..at] { is_prime(tried.number) }
    }

    for (factor, _) in factor_pairs(egg.number) { found.push(:crack(egg.id, factor)) }
  }

  found
}

// A player who can neither capture nor crack has to lay a card in the nest, as a new egg.
pub fn is_stuck(hand: Hand, eggs: [Egg]) -> Bool {
  proved require eggs.all_distinct(egg => egg.id)
  claim result == has_to_lay(hand, eggs)

  captures_and_cracks(hand, eggs).is_empty()
}

pub fn legal_moves(hand: Hand, eggs: [Egg]) -> List<Move> {
  proved require eggs.all_distinct(egg => egg.id)
  claim not result.is_empty()
  claim every move in result { is_legal(move, hand, eggs) }
  claim has_captures(result, hand, eggs)
  claim has_cracks(result, eggs)

  found = captures_and_cracks(hand, eggs)
  if found.is_empty() { List.filled_by(hand_size, slot => Move.lay(slot)) } else { found }
}
