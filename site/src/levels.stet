// The cards and eggs for each stage of learning the times tables.
import json { Json }
import ./numbers { Number }

pub table Level | title: Str | top_table: Number {
  small         | "Small"    | 6
  medium        | "Medium"   | 9
  jumbo         | "Jumbo"    | 12
}

pub Level is Json

pub const deck_size = 24
pub const basket_size = 20

pub fn Level.cards(self) -> [Number; deck_size] {
  match self {
    :small => [
      4, 6, 6, 6, 8, 8, 9, 10, 10, 12, 12, 12, 15, 15, 16, 18, 18, 20, 20, 24, 24, 25, 30, 30,
    ]
    :medium => [
      6, 8, 10, 12, 12, 14, 15, 16, 18, 20, 21, 24, 27, 28, 30, 35, 36, 40, 42, 45, 48, 54, 56, 63,
    ]
    :jumbo => [
      12, 18, 20, 22, 24, 28, 30, 33, 36, 42, 44, 45, 48, 55, 56, 60, 63, 66, 72, 77, 84, 99, 108,
      132,
    ]
  }
}

// What the hen lays. Few of her eggs are prime, so most chicks have to be cracked out of the rest.
pub fn Level.basket(self) -> [Number; basket_size] {
  match self {
    :small => [2, 2, 3, 3, 5, 4, 4, 6, 6, 6, 8, 9, 10, 10, 12, 12, 15, 15, 18, 20]
    :medium => [2, 2, 3, 3, 5, 7, 4, 6, 6, 8, 9, 10, 12, 14, 15, 18, 20, 21, 28, 35]
    :jumbo => [2, 2, 3, 3, 5, 7, 11, 4, 6, 6, 8, 9, 12, 14, 15, 18, 21, 22, 24, 33]
  }
}
