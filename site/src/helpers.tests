import ./chart { Chart }
import ./facts { Fact }
import ./nest { Nest }
import ./numbers { Number }
import ./record { Deal, TurnId }

// Each egg's id is its position in the list.
pub fn nest_of(eggs: [Number]) -> Nest {
  var built = Nest()
  for number in eggs { built.lay(number) }
  built
}

pub fn turn_of(seed: Int, number: Size, eggs: List<Number> = []) -> TurnId {
  TurnId { deal: Deal { rival: :fox, level: :small, seed }, number, eggs, cards: [] }
}

// Each try is made in a game of its own, and is true if it's right.
pub fn chart_with(tries: [(Fact, Bool)]) -> Chart {
  var built = Chart()
  for index, (fact, is_right) in tries { built.add_try(turn_of(index + 1, 0), fact, is_right) }
  built
}
