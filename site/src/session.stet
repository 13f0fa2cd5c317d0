// This tab's copy of the game that all tabs share, which is saved after every move.
import storage
import ./cast { Rival }
import ./double_press
import ./game { Game, Seat }
import ./levels { Level }
import ./moves { Move }
import ./record { Record, no_game }

live saved = storage.slot("game", no_game, shows_notice: false)
pub live has_failed_to_save = @saved.has_failed

var record = if @saved.value.has_game() { @saved.value } else { no_game }
pub var game = @record.replay() else panic("the record was just replayed")

// What the menu offers is settled as it opens, since the last move may still land behind it.
// The question is drawn over the menu, and holds the deal that's waiting for an answer.
type Screen = board | menu(can_carry_on: Bool) | question(dealt: Record)

var screen: Screen = if @record == no_game { :menu(false) } else { :board }

// The chart covers the menu or the results, which go on following other tabs behind it.
// While it's open, this is the rival that Practise would deal against.
pub var chart_rival: Rival? = none
pub live is_chart_open = @chart_rival is not none

// This tab's record always plays back to the game on the screen.
tested claim @record.replay() == @game

pub live rival = @record.rival
pub live turn_id = @record.turn_id(@game)
pub live is_under_way = not @game.turns.is_empty() and not @game.is_over()
pub live is_in_menu = @screen != :board
pub live is_on_board = not @is_in_menu and not @is_chart_open
pub live is_asking = @screen is :question(_)
pub live can_carry_on = @screen == :menu(true) or @is_asking
pub live is_pages_turn = @rival != :person and @game.to_move == :second and not @game.is_over()

// The player whose cards are on the screen.
pub live viewer = if @rival == :person { @game.to_move } else { Seat.first }

pub fn name_at(seat: Seat) -> Text { @rival.name_at(seat) }

pub fn open_menu() { @screen = :menu(not @game.is_over()) }
pub fn open_chart(against: Rival) { @chart_rival = against }

pub fn close_chart() {
  if @is_in_menu or @game.is_over() { @chart_rival = none } else { open_board() }
}

// The bench may appear under the button that led here.
pub fn open_board() {
  double_press.start_bench_wait()
  show_board()
}

// Escape isn't a press on a button, so nothing has to wait after it.
pub fn escape_question() { show_board() }

fn show_board() {
  @screen = :board
  @chart_rival = none
}

// If the shared game is under way, this asks first, and returns false.
pub fn deal(against: Rival, level: Level) -> Bool {
  dealt = Record { rival: against, level, seed: Random.below(1_000_000_000) }
  seen = @record
  @saved.change(it => it.give_way_to(dealt, seen)) catch _ {
    @screen = :question(dealt)
    return false
  }

  load(dealt)
  open_board()
  true
}

pub fn start_over() {
  :question(dealt) = @screen else panic("nobody was asked")
  @saved.set(dealt)
  load(dealt)
  open_board()
}

fn load(shared: Record) {
  @record = shared
  @game = shared.replay() else panic("only a record that has a game is loaded")
}

// The move has to be one that the game allows. If another tab has changed the game, this drops the
// move and returns false.
pub fn play(move: Move) -> Bool {
  seen = @record
  @game.play(move) catch _ { panic("a move was played without being tried") }
  @record.moves.push(move)
  @saved.change(it => it.add_move(seen, move)) catch _ {
    _ = catch_up()
    return false
  }

  true
}

// If another tab has changed the game, this only catches up.
pub fn take_back() {
  seen = @record
  @saved.change(it => it.take_back(seen)) catch _ {
    _ = catch_up()
    return
  }

  load(@saved.value)
}

// Whether another tab has saved a change that this one hasn't taken up.
pub fn is_behind() -> Bool {
  @saved.read_again()
  @saved.value != @record and @saved.value.has_game()
}

// Takes up what another tab has saved, and returns whether that changed the game.
pub fn catch_up() -> Bool {
  if not is_behind() { return false }
  load(@saved.value)
  if @screen == :menu(false) { open_menu() }
  true
}
