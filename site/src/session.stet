// The game that this tab is playing.
import storage
import ./game { Game, Seat }
import ./moves { Move }
import ./record { Record }

const first_visit = Record { rival: :duck, level: :small, seed: 0 }

live saved = storage.slot("game", first_visit)

var record = @saved.value
pub var game = @record.replay() else Game(first_visit.level, first_visit.seed)
pub live rival = @record.rival
pub live is_pages_turn = @rival != :person and @game.to_move == :second and not @game.is_over()

// The player whose cards are on the screen.
pub live viewer = if @rival == :person { @game.to_move } else { Seat.first }

pub fn name_at(seat: Seat) -> Text { @rival.name_at(seat) }

// The move has to be one that the game allows.
pub fn play(move: Move) {
  @game.play(move) catch _ { panic("a move was played without being tried") }
  @record.moves.push(move)
  @saved.set(@record)
}
