// Lemmas about the search for captures.
part of moves

pub proof fn ids_name_group(group: [Egg], eggs: [Egg]) {
  require eggs.all_distinct(egg => egg.id) and is_drawn_from(group, eggs)
  claim is_permutation(chosen(eggs, group.map(egg => egg.id)), numbers_of(group))
  claim product(chosen(eggs, group.map(egg => egg.id))) == product(numbers_of(group))

  ids = group.map(egg => egg.id)
  prove every egg in group { eggs.has(egg) }
  prove every egg: Egg { eggs.count_of(egg) <= 1 }
  prove is_permutation(eggs.filter(egg => ids.has(egg.id)), group)
  order_keeps_product(chosen(eggs, ids), numbers_of(group))
}

proof fn egg_joins_group(eggs: [Egg], at: Int, rest: [Egg], target: Int) {
  require 0 <= at < eggs.size and target % eggs[at].number == 0
  require makes(rest, target / eggs[at].number, eggs[at + 1..])
  claim makes([eggs[at]] + rest, target, eggs)

  product_without(numbers_of([eggs[at]] + rest), 0)
  prove numbers_of([eggs[at]] + rest)[1..] == numbers_of(rest)
  prove eggs == eggs[..at] + [eggs[at]] + eggs[at + 1..]
}

proof fn choice_is_in_order(eggs: [Egg], ids: [Int]) {
  claim has_in_order(eggs, chosen(eggs, ids))

  if eggs.size > 0 { choice_is_in_order(eggs[1..], ids) }
}

proof fn first_is_a_factor(numbers: [Number]) {
  require numbers.size > 0
  claim product(numbers) == numbers[0] * product(numbers[1..])
  claim product(numbers) % numbers[0] == 0
    and product(numbers) / numbers[0] == product(numbers[1..])
}

proof fn rest_is_in_order(eggs: [Egg], numbers: [Number]) {
  require numbers.size > 0 and has_in_order(eggs, numbers)
  claim eggs.size > 0 and has_in_order(eggs[1..], numbers[1..])

  if has_in_order(eggs[1..], numbers) { rest_is_in_order(eggs[1..], numbers) }
}

pub proof fn only_primes_when_stuck(hand: Hand, eggs: [Egg]) {
  require has_to_lay(hand, eggs)
  claim every egg in eggs { is_prime(egg.number) }

  prove every egg in eggs {
    every factor: Number { egg.number % factor != 0 or factor >= egg.number }
  } by {
    no_crack_when_stuck(hand, eggs, egg, factor)
  }
}

proof fn no_crack_when_stuck(hand: Hand, eggs: [Egg], egg: Egg, factor: Number) {
  require has_to_lay(hand, eggs) and eggs.has(egg)
  claim egg.number % factor != 0 or factor >= egg.number

  prove not captures_or_cracks(:crack(egg.id, factor), hand, eggs)
}
