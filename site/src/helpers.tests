import ./nest { Nest }
import ./numbers { Number }

// Each egg's id is its position in the list.
pub fn nest_of(eggs: [Number]) -> Nest {
  var built = Nest()
  for number in eggs { built.lay(number) }
  built
}
