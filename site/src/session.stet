// This tab's copy of the game that all tabs share, which is saved after every move.
// Views only read it. They change it through turn, dealing and taking_back, which keep the picks
// and the screen in step.
import storage
import ./game { Game, Seat }
import ./moves { Move }
import ./record { Record, no_game }

live saved = storage.slot("game", no_game, shows_notice: false)
pub live has_failed_to_save = @saved.has_failed

var record = if @saved.value.has_game() { @saved.value } else { no_game }
pub var game = @record.replay() else panic("the record was just replayed")

// This tab's record always plays back to the game on the screen.
tested claim @record.replay() == @game

pub live has_game = @record != no_game
pub live rival = @record.rival
pub live turn_id = @record.turn_id(@game)
pub live is_under_way = not @game.turns.is_empty() and not @game.is_over()
pub live is_pages_turn = @rival != :person and @game.to_move == :second and not @game.is_over()

// The player whose cards are on the screen.
pub live viewer = if @rival == :person { @game.to_move } else { Seat.first }

pub fn name_at(seat: Seat) -> Text { @rival.name_at(seat) }

// If the shared game is under way, this leaves it alone and returns false.
pub fn save_deal(dealt: Record) -> Bool {
  seen = @record
  @saved.change(it => it.give_way_to(dealt, seen)) catch _ { return false }
  load(dealt)
  true
}

// This loses the shared game, even if it's under way.
pub fn overwrite_game(dealt: Record) {
  @saved.set(dealt)
  load(dealt)
}

fn load(shared: Record) {
  @record = shared
  @game = shared.replay() else panic("only a record that has a game is loaded")
}

// The move has to be one that the game allows. If another tab has changed the game, this drops the
// move and returns false.
pub fn save_move(move: Move) -> Bool {
  seen = @record
  @game.play(move) catch _ { panic("a move was played without being tried") }
  @record.moves.push(move)
  @saved.change(it => it.add_move(seen, move)) catch _ {
    _ = catch_up()
    return false
  }

  true
}

// If another tab has changed the game, this only catches up.
pub fn save_take_back() {
  seen = @record
  @saved.change(it => it.take_back(seen)) catch _ {
    _ = catch_up()
    return
  }

  load(@saved.value)
}

// Whether another tab has saved a change that this one hasn't taken up.
pub fn is_behind() -> Bool {
  @saved.read_again()
  @saved.value != @record and @saved.value.has_game()
}

// Takes up what another tab has saved, and returns whether that changed the game.
pub fn catch_up() -> Bool {
  if not is_behind() { return false }
  load(@saved.value)
  true
}
