// The eggs on the table, and the three things that can happen to them.
import ./numbers { Number, is_prime, multiply, product, splitting_keeps_product }

pub data Egg { key id: Int, number: Number }

pub type Nest { pub readonly eggs: List<Egg> = [], next_id: Int = 0 }
  // No two eggs share an id, so choosing one egg never chooses another.
  claim every i in 0..@eggs.size {
    every j in 0..i { @eggs[i].id != @eggs[j].id }
  }
  claim every egg in @eggs { egg.id < @next_id }

pub type Refusal = wrong_product | not_a_factor | no_such_egg

pub fn Nest.new() -> Nest { Nest {} }

// This is a function of its own, so that a claim can allow its panic and no other.
pub fn id_after(id: Int) -> Int { id.checked_add(1) else panic("2^63 eggs have been laid") }

pub fn numbers_on(eggs: [Egg]) -> List<Number> { eggs.map(egg => egg.number) }

// Each prime hatches when it's captured.
pub fn chicks_in(eggs: [Egg]) -> List<Number> {
  claim result == eggs.map(egg => egg.number).filter(is_prime)

  numbers_on(eggs).filter(is_prime)
}

pub fn Nest.group(self, ids: [Int]) -> List<Egg> { @eggs.filter(egg => ids.has(egg.id)) }

pub fn Nest.lay(edit self, number: Number) {
  claim numbers_on(@eggs) == numbers_on(old @eggs) + [number]
  claim @eggs[..old @eggs.size] == old @eggs

  @eggs.push(Egg { id: @next_id, number })
  @next_id = id_after(@next_id)
}

// Takes the chosen eggs out of the nest, and returns them.
pub fn Nest.capture(edit self, card: Number, ids: [Int]) -> List<Egg> {
  spec chosen = (old @eggs).filter(egg => ids.has(egg.id))
  claim succeeds == (product(chosen.map(egg => egg.number)) == card)
  claim if succeeds {
    result == chosen and @eggs == (old @eggs).filter(egg => not ids.has(egg.id))
  }

  claim if fails { identical(self, old self) }

  group = @group(ids)
  if multiply(numbers_on(group)) != card { fail Refusal.wrong_product }
  @eggs.retain(egg => not ids.has(egg.id))
  group
}

// Puts two eggs in one egg's place: the given factor, and the one that goes with it.
pub fn Nest.crack(edit self, id: Int, factor: Number) -> (Egg, Egg) {
  claim product(@eggs.map(egg => egg.number)) == product((old @eggs).map(egg => egg.number))
  claim every egg in old @eggs {
    if egg.id == id and is_prime(egg.number) { fails }
  }

  claim succeeds == any egg in old @eggs {
    egg.id == id and egg.number % factor == 0 and factor < egg.number
  }

  claim if succeeds { @eggs.size == old @eggs.size + 1 } else { identical(self, old self) }
  claim every egg in old @eggs { egg.id == id or @eggs.has(egg) }
  claim every at, egg in old @eggs {
    if succeeds and egg.id == id {
      (left, right) = result
      left.number == factor
        and left.number * right.number == egg.number
        and @eggs == (old @eggs)[..at] + [left, right] + (old @eggs)[at + 1..]
    }
  }

  at = @eggs.find_where(egg => egg.id == id) else fail Refusal.no_such_egg
  whole = @eggs[at].number
  if whole % factor != 0 or factor == whole { fail Refusal.not_a_factor }

  left = Egg { id: @next_id, number: factor }
  right = Egg { id: id_after(left.id), number: whole / factor }
  spec before = @eggs.map(egg => egg.number)
  @eggs = @eggs[..at] + [left, right] + @eggs[at + 1..]
  proof splitting_keeps_product(before, at, factor, right.number)
  prove @eggs.map(egg => egg.number) == before[..at] + [factor, right.number] + before[at + 1..]
  @next_id = id_after(right.id)
  (left, right)
}
