import ./game { Game }
import ./helpers { nest_of }

fn is_close(a: F64, b: F64) -> Bool { (a - b).abs() < 1e-9 }

expect most_chicks(12, nest_of([12, 3, 4, 2, 2]).eggs) == 3
expect most_chicks(12, nest_of([12, 5]).eggs) == 0
expect most_chicks(12, []) == 0

expect chance_of_holding(0, 10) == 0.0
expect is_close(chance_of_holding(1, 10), 0.4)
expect is_close(chance_of_holding(2, 10), 2.0 / 3.0)
expect chance_of_holding(7, 10) == 1.0

test "a crack helps only the cards that gain a chick by it" {
  sight = Sight { nest: nest_of([6, 5, 7]), hand: [4, 4, 4, 4], unseen: [8, 10, 10, 30, 35, 49] }
  expect sight.cards_helped_by(0, 2) == [10, 10, 30]
}

test "the expected gift is the average over every possible hand" (seed: Int) {
  eggs = Game(:small, seed).nest.eggs
  unseen: List<Number> = [6, 6, 8, 12, 15, 18, 20, 30]
  var hands = 0, chicks = 0
  for subset in 0..256 {
    var hand = List<Number>()
    for at, card in unseen {
      if (subset >> at) & 1 == 1 { hand.push(card) }
    }

    if hand.size != 4 { continue }
    hands += 1
    chicks += hand.map(card => most_chicks(card, eggs)).max() else 0
  }

  expect is_close(expected_gift(eggs, unseen), F64(chicks) / F64(hands))
}
