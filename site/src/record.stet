// What's saved of a game. Its moves are played again to load it, so a save can't break the rules.
import json { Json }
import ./cast { Rival }
import ./game { Game, Seat }
import ./levels { Level }
import ./moves { Move }
import ./nest { numbers_on }
import ./numbers { Number }

// Take-backs are counted so that a tab which slept through a move and its undoing sees a change.
pub data Record is Json {
  rival: Rival,
  level: Level,
  seed: Int,
  moves: List<Move> = [],
  take_backs: Int = 0,
}

// This stands in until the first deal, and gives the menu its first choices.
pub const no_game = Record { rival: :duck, level: :small, seed: -1 }

// A turn is known by its deal, the number of moves before it and what the mover has to play with.
// So it's the same in every tab, after a reload, and when it's taken again.
pub data Deal is Json { rival: Rival, level: Level, seed: Int }
pub data TurnId is Json { deal: Deal, number: Size, eggs: List<Number>, cards: List<Number> }

// Why the save was left as it was.
pub type Conflict = fallen_behind | under_way | nothing_to_take_back

// This is none if one of the moves isn't allowed.
pub fn Record.replay(self) -> Game? {
  claim if result is some(game) { (game.to_move == :first) == (@moves.size % 2 == 0) }

  var replayed = Game(@level, @seed)
  for move in @moves {
    replayed.play(move) catch _ { return none }
  }

  replayed
}

// The game is the one that this record plays back to.
pub fn Record.turn_id(self, game: Game) -> TurnId {
  TurnId {
    deal: Deal { rival: @rival, level: @level, seed: @seed },
    number: @moves.size,
    eggs: numbers_on(game.nest.eggs).sorted(),
    cards: game.hand(game.to_move).sorted(),
  }
}

// Whose chart a turn counts for. This is none if it's Dot's or Fennel's.
pub fn TurnId.player(self) -> Seat? {
  if @number % 2 == 0 { :first } else if @deal.rival == :person { :second } else { none }
}

// A turn counts for whoever is to move, if that's a person.
pub proof fn turn_is_the_movers(record: Record) {
  claim if record.replay() returns some(game) {
    is_person = game.to_move == :first or record.rival.style is none
    record.turn_id(game).player() == if is_person { some(game.to_move) } else { none }
  }
}

// Two turns share an id only if they have the same eggs and cards, after as many moves of one deal.
// A take-back, or the order in which anything lies, doesn't make a new one.
pub proof fn turns_are_told_apart(one: Record, game: Game, other: Record, other_game: Game) {
  claim (one.turn_id(game) == other.turn_id(other_game))
    == (is_same_deal(one, other)
      and one.moves.size == other.moves.size
      and is_permutation(numbers_on(game.nest.eggs), numbers_on(other_game.nest.eggs))
      and is_permutation(game.hand(game.to_move), other_game.hand(other_game.to_move)))

  sorts_alike(numbers_on(game.nest.eggs), numbers_on(other_game.nest.eggs))
}

proof fn sorts_alike(one: [Number], other: [Number]) {
  claim (one.sorted() == other.sorted()) == is_permutation(one, other)
}

// This is false if the save is missing or damaged.
pub fn Record.has_game(self) -> Bool { self != no_game and @replay() is not none }

// Adds to the save a move that a tab made in the game that it had seen.
pub fn Record.add_move(edit self, seen: Record, move: Move) {
  claim succeeds == (old self == seen or not old @has_game())
  claim if fails { identical(self, old self) }
  claim if succeeds { is_same_deal(self, seen) and @moves == seen.moves + [move] }

  // Whatever the tab had seen, the saved game stays, with all of its moves.
  claim if old @has_game() {
    is_same_deal(self, old self) and @moves.starts_with(old @moves)
  }

  if self != seen and @has_game() { fail Conflict.fallen_behind }
  self = seen
  @moves.push(move)
}

// Takes the latest move that a person made, and any reply, off the game that a tab had seen.
pub fn Record.take_back(edit self, seen: Record) {
  claim succeeds == (seen.is_under_way() and (old self == seen or not old @has_game()))
  claim if fails { identical(self, old self) }
  claim if succeeds {
    is_same_deal(self, seen)
      and seen.moves.starts_with(@moves)
      and @take_backs > seen.take_backs
      and @moves.size < seen.moves.size
      and is_persons_move(seen, @moves.size)
      and every later in @moves.size + 1..seen.moves.size { not is_persons_move(seen, later) }
  }

  // No tab undoes a move that it hasn't seen, and a finished game stays finished.
  claim if old @has_game() and (old self != seen or not old @is_under_way()) {
    identical(self, old self)
  }

  if self != seen and @has_game() { fail Conflict.fallen_behind }
  if not seen.is_under_way() { fail Conflict.nothing_to_take_back }
  has_reply = seen.rival != :person and seen.moves.size % 2 == 0
  kept = seen.moves.size - if has_reply { 2 } else { 1 }
  self = Record { ..seen, moves: seen.moves[..kept], take_backs: seen.take_backs + 1 }
}

// Taking back a person's move, with or without the page's reply, gives exactly the game that it was
// made in. That includes the order of the pile and of the hen's eggs.
pub proof fn take_back_restores(before: Record, after: Record) {
  spec made = after.moves.size - before.moves.size

  require is_same_deal(before, after) and after.moves.starts_with(before.moves)
  require is_persons_move(before, before.moves.size)
  require made == 1 or (made == 2 and before.rival.style is not none)

  claim if taken_back(after) returns some(restored) {
    if before.replay() returns game {
      if restored.replay() returns again { again == game }
    }
  }
}

fn taken_back(record: Record) -> Record? {
  var restored = copy record
  restored.take_back(record) catch _ { return none }
  restored
}

spec fn is_persons_move(record: Record, index: Int) -> Bool {
  index % 2 == 0 or record.rival.style is none
}

fn Record.is_under_way(self) -> Bool {
  claim result == (@moves.size > 0 and @replay() is some(game) and game.cards_left() > 0)

  not @moves.is_empty() and @replay() is some(game) and not game.is_over()
}

// Puts a new deal in the save, unless that would lose a game that's under way. If the save has no
// game, the one that the tab has seen may be the only copy.
pub fn Record.give_way_to(edit self, dealt: Record, seen: Record) {
  claim fails == (old @is_under_way() or (not old @has_game() and seen.is_under_way()))
  claim if fails { identical(self, old self) } else { self == dealt }

  current = if @has_game() { self } else { seen }
  if current.is_under_way() { fail Conflict.under_way }
  self = dealt
}

spec fn is_same_deal(one: Record, other: Record) -> Bool {
  one.rival == other.rival and one.level == other.level and one.seed == other.seed
}
