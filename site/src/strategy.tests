import random
import ./game { Game, Seat }
import ./helpers { nest_of }
import ./levels { Level, mixed_levels }
import ./moves { Hand, Slot }
import ./numbers { Factor }

// Nothing can be captured, and the hand gains nothing from cracking either the 4 or the 9.
fn forced_to_crack(unseen: List<Number>) -> Sight {
  Sight { nest: nest_of([4, 9, 5]), hand: [49, 49, 49, 49], unseen }
}

test "the unseen cards decide which egg is safe to crack" (style: Style) {
  expect choose_move(forced_to_crack([10, 10, 49, 49, 49, 49]), style) == :crack(1, 3)
  expect choose_move(forced_to_crack([15, 15, 49, 49, 49, 49]), style) == :crack(0, 2)
}

test "of two risks, the less likely is taken" (style: Style) {
  expect choose_move(forced_to_crack([10, 10, 15, 49, 49, 49]), style) == :crack(1, 3)
  expect choose_move(forced_to_crack([10, 15, 15, 49, 49, 49]), style) == :crack(0, 2)
}

test "a sly player cracks to prepare a capture, unless the other player would get there first" {
  safe = Sight { nest: nest_of([6]), hand: [6, 49, 49, 49], unseen: [25, 25, 25, 25, 25, 25] }
  expect choose_move(safe, :sly) == :crack(0, 2)
  expect choose_move(Sight { ..safe, unseen: [6, 6, 25, 25, 25, 25] }, :sly) == :capture(0, [0])
}

test "an eager player overlooks a group of three" {
  sight = Sight { nest: nest_of([2, 2, 3, 4]), hand: [12, 49, 49, 49], unseen: [25; 6] }
  expect choose_move(sight, :sly) == :capture(0, [0, 1, 2])
  expect choose_move(sight, :eager) != :capture(0, [0, 1, 2])

  // This group would win the game, and hatches only one chick.
  last_turn = Sight { nest: nest_of([2, 4, 9]), hand: [72, 49, 49, 49], unseen: [25; 5] }
  expect choose_move(last_turn, :sly) == :capture(0, [0, 1, 2])
  expect choose_move(last_turn, :eager) is :crack(_, _)
}

test "an eager player hatches one chick at a time, or else as few as she can" {
  sight = Sight { nest: nest_of([3, 5, 4]), hand: [15, 12, 49, 49], unseen: [49; 6] }
  expect choose_move(sight, :sly) == :capture(0, [0, 1])
  expect choose_move(Sight { ..sight, hand: [15, 49, 49, 49] }, :eager) == :crack(2, 2)

  primes = Sight { ..sight, nest: nest_of([2, 2, 3, 5]) }
  expect choose_move(primes, :sly) == :capture(1, [0, 1, 2])
  expect choose_move(primes, :eager) == :capture(0, [2, 3])
}

fn beginners_choices(game: Game) -> List<Move> {
  choices = legal_moves(game.hand(game.to_move), game.nest.eggs)
  captures = choices.filter(move => move is :capture(_, ids) and ids.size <= 2)
  cracks = choices.filter(move => move is :crack(_, _))
  if not captures.is_empty() { captures } else if not cracks.is_empty() { cracks } else { choices }
}

fn beginner_against_dot(level: Level, seed: Int, edit rng: random.Rng) -> Game {
  var game = Game(level, seed)
  while not game.is_over() {
    if game.to_move == :first {
      choices = beginners_choices(game)
      game.play(choices[rng.below(choices.size)])
    } else {
      game.play(choose_move(game.sight(:second), :eager))
    }
  }

  game
}

test "a beginner wins at least half of 500 games, but Dot wins one in twenty, and cracks eggs" {
  set_time_limit(120s)
  level = each(Level.small, Level.medium, Level.jumbo)
  var rng = random.new(1), wins = 0, losses = 0, cracks = 0
  for seed in 0..500 {
    game = beginner_against_dot(level, seed, edit rng)
    wins += Int(game.winner() == :first)
    losses += Int(game.winner() == :second)
    cracks += game.turns.count(turn => turn.seat == :second and turn.deed is :cracked(_, _))
  }

  expect wins >= 250 and losses >= 25
  expect cracks >= 500
}

// Over 500 games: the beginner's wins, their two-egg captures of the table's facts, and the number
// of games in which they captured the rarest of those facts.
data Practice { wins: Int, captures: Int, rarest: Int }

fn practise(factor: Factor) -> Practice {
  var rng = random.new(1), wins = 0, captures = 0, games_with = [0; 13]
  for seed in 0..500 {
    game = beginner_against_dot(:one_table(factor), seed, edit rng)
    wins += Int(game.winner() == :first)
    for other in 2..=12 {
      count = game.turns.count(
        turn => turn.seat == :first
          and turn.deed is :captured(_, [left, right])
          and [(factor, other), (other, factor)].has((left.number, right.number))
      )
      captures += count
      games_with[other] += Int(count > 0)
    }
  }

  Practice { wins, captures, rarest: games_with[2..].min() else panic("there are eleven facts") }
}

test "at each table, a beginner captures four facts a game, meets them all, and wins 40%" {
  set_time_limit(120s)
  practice = practise(each(2..13))
  expect practice.captures >= 4 * 500 and practice.rarest >= 50 and practice.wins >= 200
}

test "a player draws the last card to win, and not to lose" {
  ahead = Sight { nest: nest_of([6]), hand: [6, 49, 49, 49], unseen: [25; 5], lead: 1 }
  expect choose_move(ahead, :sly) == :capture(0, [0])
  expect choose_move(Sight { ..ahead, unseen: [6; 5], lead: -1 }, :sly) == :crack(0, 2)
}

test "the last capture's own chicks count toward winning" {
  behind = Sight { nest: nest_of([2, 3, 4]), hand: [6, 49, 49, 49], unseen: [25; 5], lead: -1 }
  expect choose_move(behind, :sly) == :capture(0, [0, 1])
  expect choose_move(Sight { ..behind, lead: -3 }, :sly) == :crack(2, 2)
}

test "a player who is behind will draw the last card but one" {
  behind = Sight { nest: nest_of([6]), hand: [6, 49, 49, 49], unseen: [6; 6], lead: -1 }
  expect choose_move(behind, :sly) == :capture(0, [0])
}

test "a sly player finds the largest group that there can be" {
  sight = Sight {
    nest: nest_of([2, 2, 2, 2, 2, 2, 2, 9]),
    hand: [128, 49, 49, 49],
    unseen: [25; 6],
  }

  expect choose_move(sight, :sly) == :capture(0, [0, 1, 2, 3, 4, 5, 6])
}

// A 4 beside the 5 would let a 20 hatch it.
test "a player who is stuck lays the card that's no gift" (style: Style, safe: Slot) {
  var hand: Hand = [4; 4]
  hand[safe] = 49
  expect choose_move(Sight { nest: nest_of([5]), hand, unseen: [20; 6] }, style) == :lay(safe)
}

test "the sly style wins two games in three against the eager one" {
  level = each(Level.small, Level.medium, Level.jumbo)
  var wins = 0
  for seed in 0..100 {
    sly_seat = if seed % 2 == 0 { Seat.first } else { Seat.second }
    var game = Game(level, seed)
    while not game.is_over() {
      style = if game.to_move == sly_seat { Style.sly } else { Style.eager }
      game.play(choose_move(game.sight(game.to_move), style))
    }

    if game.winner() == sly_seat { wins += 1 }
  }

  expect wins >= 67
}

// Cracking 36 into 4 × 9 would prepare a chick from the 20, but a 9 would then take the last card.
test "only an eager player cracks an egg into the one that beats them" {
  behind = Sight { nest: nest_of([36, 5]), hand: [20, 49, 49, 49], unseen: [9; 5], lead: -1 }
  expect choose_move(behind, :sly) != :crack(0, 4)
  expect choose_move(behind, :eager) == :crack(0, 4)
  expect choose_move(Sight { ..behind, unseen: [9; 6] }, :sly) == :crack(0, 4)
}

// These totals were recorded from the page as it was, and almost any other choice changes them.
test "the sly style, which Fennel and the hints use, chooses as it always has" {
  var totals = List<(Int, Int, Int)>()
  for level in mixed_levels {
    var turns = 0, first = 0, second = 0
    for seed in 0..30 {
      var game = Game(level, seed)
      while not game.is_over() { game.play(choose_move(game.sight(game.to_move), :sly)) }
      turns += game.turns.size
      first += game.brood(:first).size
      second += game.brood(:second).size
    }

    totals.push((turns, first, second))
  }

  expect totals == [(719, 289, 228), (768, 344, 271), (763, 301, 353)]
}
