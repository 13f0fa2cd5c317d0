import ./helpers { nest_of }

test "a capture takes the chosen eggs and leaves their twins" {
  var nest = nest_of([2, 3, 4, 3, 2])
  expect numbers_on(nest.capture(12, [3, 0, 4])) == [2, 3, 2]
  expect numbers_on(nest.eggs) == [3, 4]
}

test "a sum, a multiple, a factor, an egg named twice and no eggs at all are refused" {
  var nest = nest_of([3, 6, 9, 2])
  ids: List<Int> = each([0, 1], [2, 3], [0], [0, 0], [])
  expect nest.capture(9, ids) fails Refusal.wrong_product
  expect numbers_on(nest.eggs) == [3, 6, 9, 2]
}

test "a product too large for an Int is refused" {
  var nest = nest_of([144; 30])
  expect nest.capture(144, List.filled_by(30, i => i)) fails Refusal.wrong_product
}

test "a cracked egg's factors take its place" {
  var nest = nest_of([5, 12, 7])
  _ = nest.crack(1, 3)
  expect numbers_on(nest.eggs) == [5, 3, 4, 7]
}

test "a crack needs an egg, and a factor smaller than it" {
  var nest = nest_of([7, 12])
  expect nest.crack(0, 7) fails Refusal.not_a_factor
  expect nest.crack(1, 12) fails Refusal.not_a_factor
  expect nest.crack(1, 5) fails Refusal.not_a_factor
  expect nest.crack(2, 2) fails Refusal.no_such_egg
}

expect chicks_in(nest_of([2, 4, 9, 11, 2]).eggs) == [2, 11, 2]
