// The arithmetic of the game: primes, factors and products.

pub const largest_number = 144

// The number on an egg or a card. There is no 1, since it would fit into every group for free.
pub type Number = Int where 2 <= it <= largest_number

// A number that has a times table.
pub type Factor = Int where 2 <= it <= 12

pub fn is_prime(number: Number) -> Bool {
  claim result == every factor in 2..number { number % factor != 0 }

  for factor in 2..number {
    if number % factor == 0 { return false }
  }

  true
}

// Each way to write a number as two factors above 1, with the smaller factor first.
pub fn factor_pairs(number: Number) -> List<(Number, Number)> {
  claim every pair in result { pair.0 * pair.1 == number }
  claim every small: Number {
    every large: Number {
      result.has((small, large)) == (small <= large and small * large == number)
    }
  }

  claim result.is_empty() == is_prime(number)

  var pairs = List<(Number, Number)>()
  for factor in 2..number {
    invariant every small: Number {
      every large: Number {
        pairs.has((small, large)) == (small < factor and small <= large and small * large == number)
      }
    }

    other = number / factor
    if factor <= other and factor * other == number { pairs.push((factor, other)) }
  }

  prove every factor in 2..number {
    if number % factor == 0 {
      pairs.has((factor, number / factor)) or pairs.has((number / factor, factor))
    }
  }

  pairs
}

// The exact product, however large it is. Only claims use it.
pub spec fn product(numbers: [Number]) -> Int {
  claim result >= 1

  if numbers.is_empty() { return 1 }
  product(numbers[..numbers.size - 1]) * numbers[numbers.size - 1]
}

pub const product_limit = 1_000_000

// A nest's worth of eggs can multiply to more than an Int holds, so this gives up past the limit.
pub fn multiply(numbers: [Number]) -> Int? {
  claim (result is none) == (product(numbers) > product_limit)
  claim if result is some(answer) { answer == product(numbers) }

  last = numbers.last() else return 1
  total = (try multiply(numbers[..numbers.size - 1])) * last
  if total <= product_limit { total } else { none }
}

// Swapping one number for two of its factors leaves the product as it was.
pub proof fn splitting_keeps_product(numbers: [Number], at: Int, left: Number, right: Number) {
  require 0 <= at < numbers.size and numbers[at] == left * right
  claim product(numbers[..at] + [left, right] + numbers[at + 1..]) == product(numbers)
}

pub proof fn product_without(numbers: [Number], at: Int) {
  require 0 <= at < numbers.size
  claim product(numbers) == numbers[at] * product(numbers[..at] + numbers[at + 1..])
}

pub proof fn order_keeps_product(one: [Number], other: [Number]) {
  require is_permutation(one, other)
  claim product(one) == product(other)

  if one.last() is some(last) and other.find(last) is some(at) {
    product_without(other, at)
    order_keeps_product(one[..one.size - 1], other[..at] + other[at + 1..])
  }
}
