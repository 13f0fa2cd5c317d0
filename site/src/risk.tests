import ./game { Game }
import ./helpers { nest_of }
import ./levels { Level }
import ./nest { numbers_on }
import ./numbers { factor_pairs, is_prime }

fn is_close(a: F64, b: F64) -> Bool { (a - b).abs() < 1e-9 }

expect most_chicks(12, nest_of([12, 3, 4, 2, 2]).eggs) == 3
expect most_chicks(12, nest_of([12, 5]).eggs) == 0
expect most_chicks(12, []) == 0

expect chance_of_holding(0, 10) == 0.0
expect is_close(chance_of_holding(1, 10), 0.4)
expect is_close(chance_of_holding(2, 10), 2.0 / 3.0)
expect chance_of_holding(7, 10) == 1.0

test "a crack helps only the cards that gain a chick by it" {
  sight = Sight { nest: nest_of([6, 5, 7]), hand: [4, 4, 4, 4], unseen: [8, 10, 10, 30, 35, 49] }
  expect sight.cards_helped_by(0, 2) == [10, 10, 30]
}

test "the expected gift is the average over every possible hand" (seed: Int) {
  eggs = Game(:small, seed).nest.eggs
  unseen: List<Number> = [6, 6, 8, 12, 15, 18, 20, 30]
  var hands = 0, chicks = 0
  for subset in 0..256 {
    var hand = List<Number>()
    for at, card in unseen {
      if (subset >> at) & 1 == 1 { hand.push(card) }
    }

    if hand.size != 4 { continue }
    hands += 1
    chicks += hand.map(card => most_chicks(card, eggs)).max() else 0
  }

  expect is_close(expected_gift(eggs, unseen), F64(chicks) / F64(hands))
}

test "the chance of holding a wanted card is its share of all the hands" {
  unseen = each(4..=20)

  // If the wanted cards come first, a hand has one of them exactly when its lowest card is one.
  var by_lowest = List.filled(unseen, 0)
  for a in 0..unseen {
    for b in a + 1..unseen {
      for c in b + 1..unseen { by_lowest[a] += unseen - c - 1 }
    }
  }

  for wanted in 0..=unseen {
    share = F64(by_lowest[..wanted].sum()) / F64(by_lowest.sum())
    expect is_close(chance_of_holding(wanted, unseen), share)
  }
}

// Tries taking and leaving each number. This is none if no group makes the card.
fn plain_haul(card: Int, numbers: [Number]) -> Int? {
  first = numbers.first() else return if card == 1 { 0 } else { none }
  left = plain_haul(card, numbers[1..])
  if card % first != 0 { return left }
  taken = plain_haul(card / first, numbers[1..]) else return left
  max(taken + Int(is_prime(first)), left else 0)
}

test "a crack helps the cards that a plain search says it does" (level: Level, seed: Int) {
  sight = Game(level, seed).sight(:first)
  before = numbers_on(sight.nest.eggs)
  for at, egg in sight.nest.eggs {
    for (left, right) in factor_pairs(egg.number) {
      after = before[..at] + [left, right] + before[at + 1..]
      helped = sight.unseen.filter(
        card => (plain_haul(card, after) else 0) > (plain_haul(card, before) else 0)
      )
      expect sight.cards_helped_by(egg.id, left) == helped
    }
  }
}
