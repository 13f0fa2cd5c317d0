import ./numbers { factor_pairs, is_prime }

test "each card is in the times tables that its level names" (level: Level) {
  for card in level.cards() {
    expect factor_pairs(card).any(pair => pair.1 <= level.top_table)
  }
}

test "the cards and the eggs are made of the same primes" (level: Level) {
  for factor in 2..=144 {
    if not is_prime(factor) { continue }
    is_in_cards = level.cards().any(card => card % factor == 0)
    expect is_in_cards == level.basket().any(egg => egg % factor == 0)
  }
}

test "the 7s have each card from 7 × 2 to 7 × 12, and no other" {
  var different = List<Number>()
  for card in Level.one_table(7).cards() { different.push_unique(card) }
  expect different == [14, 21, 28, 35, 42, 49, 56, 63, 70, 77, 84]
}
