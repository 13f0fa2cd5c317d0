import ./numbers { factor_pairs, is_prime }

test "each card is in the times tables that its level names" {
  (level, top) = each((Level.small, 6), (Level.medium, 9), (Level.jumbo, 12))
  expect level.detail == "Times tables to {top}"
  for card in level.cards() { expect factor_pairs(card).any(pair => pair.1 <= top) }
}

test "the cards and the eggs are made of the same primes" (level: Level) {
  for factor in 2..=144 {
    if not is_prime(factor) { continue }
    is_in_cards = level.cards().any(card => card % factor == 0)
    expect is_in_cards == level.basket().any(egg => egg % factor == 0)
  }
}
