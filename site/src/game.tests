import ./moves { legal_moves }
import ./nest { Refusal, numbers_on }

// Stacks the small deck. The second player's first card is a 25, the pile begins with a 30, and the
// hen lays a 10 and then 8s.
fn staged(hand: Hand, eggs: [Number; 6]) -> Game {
  var cards = Level.small.cards(), basket: [Number; 20] = [8; 20]
  on_top: List<Number> = hand[..] + [25, 9, 10, 12, 30]
  for at, card in on_top {
    cards.swap(at, at + (cards[at..].find(card) else panic("the deck has no such card left")))
  }

  for at, egg in eggs { basket[at] = egg }
  basket[6] = 10
  deal(:small, cards, basket)
}

test "a capture hatches its primes, draws a card, refills the nest and ends the turn" {
  var game = staged([4, 24, 6, 8], [2, 3, 4, 5, 6, 12])
  game.play(:capture(1, [0, 1, 2]))
  expect game.brood(:first) == [2, 3] and game.brood(:second).is_empty()
  expect game.sight(:first).lead == 2 and game.sight(:second).lead == -2
  expect game.hand(:first) == [4, 30, 6, 8] and game.cards_left() == 15
  expect numbers_on(game.nest.eggs) == [5, 6, 12, 10, 8, 8]
  expect game.to_move == :second
}

test "a crack costs the turn, but no card" {
  var game = staged([4, 24, 6, 8], [2, 3, 4, 5, 6, 12])
  game.play(:crack(5, 3))
  expect numbers_on(game.nest.eggs) == [2, 3, 4, 5, 6, 3, 4]
  expect game.hand(:first) == [4, 24, 6, 8] and game.cards_left() == 16
  expect game.to_move == :second
}

test "a crack can be a gift" {
  var game = staged([4, 24, 6, 8], [5, 15, 4, 4, 6, 12])
  game.play(:crack(1, 3))
  expect game.play(:capture(0, [0, 6])) fails Refusal.wrong_product
  game.play(:capture(0, [0, 7]))
  expect game.brood(:second) == [5, 5]
}

test "only a player who is stuck may lay" {
  var free = staged([4, 24, 6, 8], [3, 3, 3, 5, 5, 9])
  expect free.play(:lay(1)) fails Foul.not_stuck

  var stuck = staged([4, 24, 6, 8], [3, 3, 3, 5, 5, 5])
  stuck.play(:lay(1))
  expect numbers_on(stuck.nest.eggs) == [3, 3, 3, 5, 5, 5, 24]
  expect stuck.hand(:first) == [4, 30, 6, 8]
}

test "any legal moves bring a game to its end" (level: Level, seed: Int) {
  var game = Game(level, seed), rng = random.new(seed)
  while not game.is_over() {
    expect game.winner() is none and game.turns.size < 200 and game.nest.eggs.size >= 6
    choices = legal_moves(game.hand(game.to_move), game.nest.eggs)
    game.play(choices[rng.below(choices.size)])
  }

  expect game.turns.count(turn => turn.deed is not :cracked(_, _)) == 16
  expect game.play(:lay(0)) fails Foul.game_over
}

test "the unseen cards are the other hand and the pile" (level: Level, seed: Int, seat: Seat) {
  var game = Game(level, seed)
  while not game.is_over() {
    game.play(legal_moves(game.hand(game.to_move), game.nest.eggs)[0])
    expect game.sight(seat).unseen == (game.pile + game.hand(seat.other())).sorted()
  }
}

// With one card left, tries every reply from each hand that the other player might hold.
fn could_lose_by(game: Game, crack: Move) -> Bool {
  cracked = game.after(crack) else panic("the crack is legal")
  rival = cracked.to_move
  for left_out in 0..=hand_size {
    var cards: List<Number> = cracked.hand(rival)[..] + cracked.pile, players = cracked.players
    last = cards.remove(left_out)
    players[Int(rival)].hand = [cards[0], cards[1], cards[2], cards[3]]
    dealt = Game { ..cracked, players, pile: [last] }
    for reply in legal_moves(dealt.hand(rival), dealt.nest.eggs) {
      if dealt.after(reply)?.winner() == rival { return true }
    }
  }

  false
}

test "a sly player's crack could lose the game at once only if every crack could" {
  level = each(Level.small, Level.medium, Level.jumbo)
  var narrow_escapes = 0
  for seed in 0..500 {
    var game = Game(level, seed)
    while game.cards_left() > 1 {
      game.play(legal_moves(game.hand(game.to_move), game.nest.eggs)[0])
    }

    move = choose_move(game.sight(game.to_move), :sly)
    if move is not :crack(_, _) { continue }

    cracks = legal_moves(game.hand(game.to_move), game.nest.eggs).filter(one => one is :crack(_, _))
    if 0 < cracks.count(crack => could_lose_by(game, crack)) < cracks.size {
      expect not could_lose_by(game, move)
      narrow_escapes += 1
    }
  }

  expect narrow_escapes > 0
}
