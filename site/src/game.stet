// A whole game: the deal, the turns and who wins.
import random
import ./levels { Level, basket_size, deck_size }
import ./moves { Hand, Move, Slot, hand_size, is_legal, is_stuck, only_primes_when_stuck }
import ./nest { Egg, Nest, chicks_in, id_after, numbers_on }
import ./numbers { Number, is_prime, product }
import ./risk { Sight, finishes_ahead }
import ./strategy { Style, choose_move }

// After a capture, the hen lays until the nest has this many eggs.
const full_nest = 6

pub type Seat = first | second

pub fn Seat.other(self) -> Seat {
  claim result != self

  if self == :first { :second } else { :first }
}

pub data Player { hand: Hand, brood: List<Number> = [] }

pub type Deed =
  | captured(card: Number, eggs: List<Egg>)
  | cracked(left: Egg, right: Egg)
  | laid(card: Number)

pub data Turn { seat: Seat, deed: Deed }

pub type Foul = game_over | not_stuck

pub type Game {
  pub readonly level: Level,
  pub readonly nest: Nest,
  pub readonly to_move: Seat = :first,
  pub readonly turns: List<Turn> = [],
  players: [Player; 2],
  pile: List<Number>,
  basket: [Number; basket_size],
}
  // No card is lost or made up. Each one in the deck has been played, is held or is in the pile.
  claim is_permutation(
    @level.cards(),
    @turns.filter_map(played_card) + @players[0].hand + @players[1].hand + @pile,
  )
  claim @nest.eggs.size >= 6
  claim every player in @players { player.brood.all(is_prime) }

pub fn Game.new(level: Level, seed: Int) -> Game {
  claim result.level == level and result.to_move == :first and result.turns.is_empty()
  claim result.nest.eggs.size == 6 and result.cards_left() == 16
  claim every seat: Seat { result.brood(seat).is_empty() }

  var rng = random.new(seed), cards = level.cards(), basket = level.basket()
  rng.shuffle(edit cards)
  rng.shuffle(edit basket)
  deal(level, cards, basket)
}

fn deal(level: Level, cards: [Number; deck_size], basket: [Number; basket_size]) -> Game {
  proved require is_permutation(cards, level.cards())

  first = Player { hand: [cards[0], cards[1], cards[2], cards[3]] }
  second = Player { hand: [cards[4], cards[5], cards[6], cards[7]] }
  var nest = Nest(), unlaid = basket
  fill(edit nest, edit unlaid)
  Game { level, nest, players: [first, second], pile: cards[2 * hand_size..], basket: unlaid }
}

// The hen goes round and round her basket, so she never runs out.
fn fill(edit table: Nest, edit basket: [Number; basket_size]) {
  claim table.eggs.size == max(old table.eggs.size, full_nest)
  claim table.eggs[..old table.eggs.size] == old table.eggs
  spec laid = max(full_nest - old table.eggs.size, 0)
  claim numbers_on(table.eggs) == numbers_on(old table.eggs) + (old basket)[..laid]
  claim basket[..] == (old basket)[laid..] + (old basket)[..laid]

  while table.eggs.size < full_nest {
    table.lay(basket[0])
    basket.rotate_left(1)
  }
}

pub fn Game.hand(self, seat: Seat) -> Hand { @players[Int(seat)].hand }
pub fn Game.brood(self, seat: Seat) -> [Number] { @players[Int(seat)].brood }
pub fn Game.cards_left(self) -> Int { @pile.size }

pub fn Game.is_over(self) -> Bool {
  claim result == (@cards_left() == 0)

  @pile.is_empty()
}

pub fn Game.lead(self, seat: Seat) -> Int { @brood(seat).size - @brood(seat.other()).size }

// This is none for a tie, and while the game goes on.
pub fn Game.winner(self) -> Seat? {
  claim every seat: Seat {
    (result == seat) == (@is_over() and @brood(seat).size > @brood(seat.other()).size)
  }

  lead = @lead(:first)
  if not @is_over() or lead == 0 { return none }
  if lead > 0 { :first } else { :second }
}

pub fn Game.play(edit self, move: Move) {
  spec mover = old @to_move
  spec hand = old @hand(mover)
  spec eggs = old @nest.eggs
  claim succeeds == (not old @is_over() and is_legal(move, hand, eggs))

  // A capture needs the card's product, and hatches its primes.
  claim if move is :capture(slot, ids) {
    chosen = eggs.filter(egg => ids.has(egg.id)).map(egg => egg.number)
    succeeds == (not old @is_over() and product(chosen) == hand[slot])
  }

  claim if succeeds and move is :capture(_, ids) {
    chosen = eggs.filter(egg => ids.has(egg.id)).map(egg => egg.number)
    @brood(mover) == old @brood(mover) + chosen.filter(is_prime)
  }

  // The captured eggs leave, the others stay, and the hen lays new ones only to make up six.
  claim if succeeds and move is :capture(_, ids) {
    kept = eggs.filter(egg => not ids.has(egg.id))
    @nest.eggs.size == max(kept.size, 6) and @nest.eggs[..kept.size] == kept
  }

  claim if succeeds and move is :capture(_, ids) {
    every egg in eggs { @nest.eggs.has(egg) == not ids.has(egg.id) }
  }

  // A crack keeps the product, and a prime never cracks.
  claim if move is :crack(_, _) {
    product(@nest.eggs.map(egg => egg.number)) == product(eggs.map(egg => egg.number))
  }

  claim if succeeds and move is :crack(id, _) {
    every egg in eggs { egg.id != id or not is_prime(egg.number) }
  }

  // Any other egg cracks, and the factors that were asked for take its place.
  claim if move is :crack(id, factor) {
    is_factor = any egg in eggs {
      egg.id == id and egg.number % factor == 0 and factor < egg.number
    }

    succeeds == (not old @is_over() and is_factor)
  }

  claim if succeeds and move is :crack(id, factor) {
    @turns.last()?.deed is some(:cracked(left, right)) and every at, egg in eggs {
      if egg.id == id {
        left.number == factor
          and left.number * right.number == egg.number
          and @nest.eggs == eggs[..at] + [left, right] + eggs[at + 1..]
      }
    }
  }

  // A lay adds the played card to the nest.
  claim if succeeds and move is :lay(slot) {
    @nest.eggs.last() is some(laid) and laid.number == hand[slot] and @nest.eggs == eggs + [laid]
  }

  // Only the played card is replaced, by the top card of the pile.
  claim if succeeds and (move is :capture(slot, _) | :lay(slot)) {
    @hand(mover) == hand.with_item_at(slot, old @pile[0]) and @pile == (old @pile)[1..]
  }

  claim if move is :crack(_, _) { @hand(mover) == hand and @pile == old @pile }

  // The history, which the page reports from, gains just this turn.
  claim if succeeds {
    @turns.last() is some(turn)
      and @turns == old @turns + [turn]
      and turn.seat == mover
      and tells_of(turn.deed, move, hand, eggs)
  }

  // A mistake costs nothing, only a capture wins chicks, and nobody loses any to the other player.
  claim if fails { identical(self, old self) } else { @to_move != mover }
  claim move is :capture(_, _) or @brood(mover) == old @brood(mover)
  claim @players[Int(mover.other())] == old @players[Int(mover.other())]
  claim @level == old @level

  // Every game ends, since a move either shortens the pile or leaves less to crack.
  claim if succeeds {
    @pile.size < old @pile.size
      or (@pile.size == old @pile.size and 0 <= left_to_crack(@nest.eggs) < left_to_crack(eggs))
  }

  claim never panics except [id_after, "deep recursion"]
  claim terminates

  if @is_over() { fail Foul.game_over }
  match move {
    :capture(slot, ids) => @capture(slot, ids)
    :crack(id, factor) => @crack(id, factor)
    :lay(slot) => @lay(slot)
  }

  @to_move = @to_move.other()
}

// A crack lowers this, since (a - 1) + (b - 1) is less than a × b - 1.
spec fn left_to_crack(eggs: [Egg]) -> Int { eggs.sum(egg => egg.number - 1) }

// The deed names the card, the eggs or the factors that the move did.
spec fn tells_of(deed: Deed, move: Move, hand: Hand, eggs: [Egg]) -> Bool {
  match move {
    :capture(slot, ids) => deed is :captured(card, taken)
      and card == hand[slot]
      and taken == eggs.filter(egg => ids.has(egg.id))
    :crack(id, factor) => deed is :cracked(left, right)
      and left.number == factor
      and any egg in eggs { egg.id == id and egg.number == factor * right.number }
    :lay(slot) => deed == :laid(hand[slot])
  }
}

// The game as a move would leave it, or none if the move would be refused.
fn Game.after(self, move: Move) -> Game? {
  var trial = copy self
  trial.play(move) catch _ { return none }
  trial
}

// What a move would do, or none if it would be refused.
pub fn Game.preview(self, move: Move) -> Deed? {
  claim (result is not none) == (not @is_over() and is_legal(move, @hand(@to_move), @nest.eggs))
  claim if result is some(deed) { tells_of(deed, move, @hand(@to_move), @nest.eggs) }
  claim never panics except [id_after, "deep recursion"]

  (try @after(move)).turns.last()?.deed
}

fn Game.capture(edit self, slot: Slot, ids: [Int]) {
  proved require not @is_over()

  card = @hand(@to_move)[slot]
  eggs = @nest.capture(card, ids)
  @players[Int(@to_move)].brood.extend(chicks_in(eggs))
  fill(edit @nest, edit @basket)
  @spend_card(slot, :captured(card, eggs))
}

fn Game.crack(edit self, id: Int, factor: Number) {
  (left, right) = @nest.crack(id, factor)
  @turns.push(Turn { seat: @to_move, deed: :cracked(left, right) })
}

fn Game.lay(edit self, slot: Slot) {
  proved require not @is_over()

  if not is_stuck(@hand(@to_move), @nest.eggs) { fail Foul.not_stuck }
  card = @hand(@to_move)[slot]
  @nest.lay(card)
  @spend_card(slot, :laid(card))
}

// A card enters the history as it leaves the hand, so that it's always accounted for.
fn Game.spend_card(edit self, slot: Slot, take deed: Deed) {
  proved require not @is_over()
  proved require played_card(Turn { seat: @to_move, deed }) == @hand(@to_move)[slot]

  @players[Int(@to_move)].hand[slot] = @pile.remove(0)
  @turns.push(Turn { seat: @to_move, deed })
}

// Works out the unseen cards as a person would, by crossing cards off the level's list.
pub fn Game.sight(self, seat: Seat) -> Sight {
  claim is_permutation(result.unseen, @hand(seat.other()) + @pile)
  claim result.nest == @nest and result.hand == @hand(seat)
  claim result.lead == @brood(seat).size - @brood(seat.other()).size
  claim never panics

  played = @turns.filter_map(played_card)
  unseen = cross_off(cross_off(@level.cards(), played), @hand(seat))
  prove is_permutation(unseen, @hand(seat.other()) + @pile)
  Sight { nest: @nest, hand: @hand(seat), unseen, lead: @lead(seat) }
}

fn cross_off(take cards: List<Number>, seen: [Number]) -> List<Number> {
  claim every card: Number {
    result.count_of(card) == max((old cards).count_of(card) - seen.count_of(card), 0)
  }

  for card in seen {
    if cards.find(card) is some(at) { cards.remove(at) }
  }

  cards
}

fn played_card(turn: Turn) -> Number? {
  match turn.deed {
    :captured(card, _) | :laid(card) => card
    :cracked(_, _) => none
  }
}

// A sight is the same whatever is in the other hand, the pile and the hen's basket.
pub proof fn nobody_peeks(one: Game, other: Game, seat: Seat) {
  require one.level == other.level and one.hand(seat) == other.hand(seat)
  require one.nest == other.nest and one.turns == other.turns and one.lead(seat) == other.lead(seat)
  claim one.sight(seat) == other.sight(seat)
}

// Until the game is over, a move that's chosen for the page or for a hint is accepted.
pub proof fn chosen_move_is_accepted(game: Game, style: Style) {
  require not game.is_over()
  claim if choose_move(game.sight(game.to_move), style) returns move {
    if game.preview(move) returns deed { deed is not none }
  }
}

// If a crack lets the other player win with their next move, its risk counted one of their cards.
pub proof fn losing_crack_is_a_risk(game: Game, id: Int, factor: Number, reply: Move) {
  spec rival = game.to_move.other()
  claim if game.after(:crack(id, factor)) returns some(cracked) {
    if cracked.after(reply) returns some(ended) {
      if game.sight(game.to_move).cards_helped_by(id, factor) returns helped {
        ended.winner() != rival
          or ((reply is :capture(slot, _) | :lay(slot)) and helped.has(game.hand(rival)[slot]))
      }
    }
  }

  sight = game.sight(game.to_move)
  cracked = game.after(:crack(id, factor)) else return
  ended = cracked.after(reply) else return
  if ended.winner() == rival and (reply is :capture(slot, _) | :lay(slot)) {
    card = game.hand(rival)[slot]
    prove sight.has_one_card_left()
    prove sight.unseen.has(card)
    if reply is :lay(_) {
      only_primes_when_stuck(cracked.hand(rival), cracked.nest.eggs)
    }

    if reply is :capture(_, ids) {
      prove moves.chosen(cracked.nest.eggs, ids).count(is_prime) > sight.lead
    }

    prove finishes_ahead(card, cracked.nest.eggs, sight.lead)
  }
}
