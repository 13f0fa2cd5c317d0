// The 66 multiplication facts, and how well one of them is known.
import json { Json }
import ./nest { Egg }
import ./numbers { Factor }

pub data Fact is Json { small: Factor, large: Factor } where small <= large

pub fn Fact.new(one: Factor, other: Factor) -> Fact {
  claim is_permutation([result.small, result.large], [one, other])

  Fact { small: min(one, other), large: max(one, other) }
}

pub const all_facts = list_facts()

fn list_facts() -> List<Fact> {
  var facts = List<Fact>()
  for small in 2..=12 {
    for large in small..=12 { facts.push(Fact { small, large }) }
  }

  facts
}

claim all_facts.size == 66 and every fact: Fact { all_facts.count_of(fact) == 1 }

// The fact that's tried by pressing Capture on these eggs, if any is.
pub fn fact_on(eggs: [Egg]) -> Fact? {
  claim (result is not none) == (eggs.size == 2 and eggs.all(egg => egg.number <= 12))
  claim if result is some(fact) { fact == Fact(eggs[0].number, eggs[1].number) }

  [one, other] = eggs else return none
  Fact(try Factor.of(one.number), try Factor.of(other.number))
}

pub table Standing | title: Str {
  not_tried        | "not tried"
  tricky           | "tricky"
  learning         | "learning"
  learned          | "learned"
}

// The streak is how many tries have been right since the last wrong one.
pub data Tally is Json { right: Int = 0, wrong: Int = 0, streak: Int = 0 }
  where 0 <= streak <= right and wrong >= 0 and (wrong > 0 or streak == right)

pub fn Tally.after(self, is_right: Bool) -> Tally {
  if is_right {
    Tally { ..self, right: @right + 1, streak: @streak + 1 }
  } else {
    Tally { ..self, wrong: @wrong + 1, streak: 0 }
  }
}

pub fn Tally.standing(self) -> Standing {
  match @streak {
    0 if @wrong == 0 => :not_tried
    0 => :tricky
    1 | 2 => :learning
    else => :learned
  }
}

// The tally is of these tries, which are true where they were right.
spec fn sums_up(tally: Tally, tries: [Bool]) -> Bool {
  first = tries.size - tally.streak
  tally.right == tries.count_of(true)
    and tally.wrong == tries.count_of(false)
    and (first == 0 or not tries[first - 1])
    and every at in first..tries.size { tries[at] }
}

// However many tries there are, a tally goes on summing them up, and its standing is theirs.
pub proof fn tally_follows_tries(tally: Tally, tries: [Bool], is_right: Bool) {
  require sums_up(tally, tries)
  claim sums_up(Tally {}, [])
  claim if tally.after(is_right) returns next { sums_up(next, tries + [is_right]) }
  claim (tally.standing() == :not_tried) == tries.is_empty()
  claim (tally.standing() == :tricky) == (tries.last() == false)
  claim (tally.standing() == :learned) == tries.ends_with([true, true, true])
}
