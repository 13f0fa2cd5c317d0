// The cards and eggs for each stage of learning the times tables.
import json { Json }
import ./numbers { Factor, Number }

pub table Level             | title: Str  | top_table: Number {
  small                     | "Small"     | 6
  medium                    | "Medium"    | 9
  jumbo                     | "Jumbo"     | 12
  one_table(factor: Factor) | "One table" | 12
}

pub Level is Json

// The levels whose decks mix several tables.
pub const mixed_levels = [Level.small, Level.medium, Level.jumbo]

pub const deck_size = 24
pub const basket_size = 20

pub fn Level.cards(self) -> [Number; deck_size] {
  // One table's deck has each of that table's facts, and nothing else.
  claim if self is :one_table(factor) {
    every other in 2..=12 { result.has(factor * other) }
  }

  claim if self is :one_table(factor) {
    every card in result { card % factor == 0 and 2 <= card / factor <= 12 }
  }

  match self {
    :small => [
      4, 6, 6, 6, 8, 8, 9, 10, 10, 12, 12, 12, 15, 15, 16, 18, 18, 20, 20, 24, 24, 25, 30, 30,
    ]
    :medium => [
      6, 8, 10, 12, 12, 14, 15, 16, 18, 20, 21, 24, 27, 28, 30, 35, 36, 40, 42, 45, 48, 54, 56, 63,
    ]
    :jumbo => [
      12, 18, 20, 22, 24, 28, 30, 33, 36, 42, 44, 45, 48, 55, 56, 60, 63, 66, 72, 77, 84, 99, 108,
      132,
    ]
    :one_table(factor) => table_cards(factor)
  }
}

// An egg that can be cracked seldom stays long, so its fact has more cards than a prime's does.
fn table_cards(factor: Factor) -> [Number; deck_size] {
  var cards: [Number; deck_size] = [
    2, 3, 4, 4, 4, 5, 6, 6, 6, 7, 7, 8, 8, 8, 9, 9, 9, 10, 10, 10, 11, 12, 12, 12,
  ]
  for edit card in cards { card *= factor }
  cards
}

// What the hen lays. Few of her eggs are prime, so most chicks have to be cracked out of the rest.
pub fn Level.basket(self) -> [Number; basket_size] {
  match self {
    :small => [2, 2, 3, 3, 5, 4, 4, 6, 6, 6, 8, 9, 10, 10, 12, 12, 15, 15, 18, 20]
    :medium => [2, 2, 3, 3, 5, 7, 4, 6, 6, 8, 9, 10, 12, 14, 15, 18, 20, 21, 28, 35]
    :jumbo => [2, 2, 3, 3, 5, 7, 11, 4, 6, 6, 8, 9, 12, 14, 15, 18, 21, 22, 24, 33]
    :one_table(factor) => table_basket(factor)
  }
}

// There's an egg for each fact, and the rest have the table's own number, which every fact needs.
fn table_basket(factor: Factor) -> [Number; basket_size] {
  var eggs: [Number; basket_size] = [factor; basket_size]
  for other in 2..=12 { eggs[other - 2] = other }
  eggs
}
