import ./helpers { nest_of }
import ./nest { numbers_on }

type SmallNumber = Int where 2 <= it <= 12

test "each way to make 12 is listed once" {
  groups = groups_making(12, nest_of([6, 2, 12, 3, 2, 4, 2, 5]).eggs)
  expect groups.map(group => numbers_on(group)) == [[2, 2, 3], [2, 6], [3, 4], [12]]
}

test "the search finds what trying every subset finds" (drawn: [SmallNumber; 7]) {
  sorted: List<Number> = drawn.sorted().map(number => number)
  var by_product = Map<Int, List<List<Number>>>()
  for subset in 1..128 {
    var group = List<Number>(), total = 1
    for at, number in sorted {
      if (subset >> at) & 1 == 0 { continue }
      group.push(number)
      total *= number
    }

    by_product.get_or_insert(total, []).push_unique(group)
  }

  eggs = nest_of(drawn.map(number => number)).eggs
  for card in 2..=144 {
    found = groups_making(card, eggs).map(group => numbers_on(group))
    expect found.sorted() == by_product.get_or_insert(card, []).sorted()
  }
}

test "the legal moves are every capture and every crack" {
  expect legal_moves([35, 9, 24, 8], nest_of([5, 12, 7, 2]).eggs)
    == [:capture(0, [0, 2]), :capture(2, [3, 1]), :crack(1, 2), :crack(1, 3)]
}

test "a player with only primes that make no card has to lay" {
  eggs = nest_of([2, 5, 7]).eggs
  expect legal_moves([6, 9, 12, 8], eggs) == [:lay(0), :lay(1), :lay(2), :lay(3)]
  expect is_stuck([6, 9, 12, 8], eggs)
  expect not is_stuck([6, 9, 12, 10], eggs)
}
