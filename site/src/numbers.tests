test "the primes up to 30" {
  var primes = List<Int>()
  for number in 2..=30 {
    if is_prime(number) { primes.push(number) }
  }

  expect primes == [2, 3, 5, 7, 11, 13, 17, 19, 23, 29]
}

expect factor_pairs(24) == [(2, 12), (3, 8), (4, 6)]
expect factor_pairs(49) == [(7, 7)]

test "only a prime has no pair of factors" {
  number = each(2..=144)
  expect factor_pairs(number).is_empty() == is_prime(number)
}

expect multiply([]) == 1
expect multiply([2, 3, 7]) == 42
expect multiply([100, 100, 100]) == 1_000_000
expect multiply([100, 100, 101]) is none
expect multiply([144; 40]) is none
