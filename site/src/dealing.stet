// Starting a new game, which asks first if that would lose one that's under way.
import ./cast { Rival }
import ./levels { Level }
import ./other_tabs
import ./record { Record }
import ./screens
import ./session
import ./turn

pub fn start_game(rival: Rival, level: Level) {
  dealt = Record { rival, level, seed: Random.below(1_000_000_000) }
  if session.save_deal(dealt) { return show_new_game() }
  screens.ask_to_start_over(dealt)
  other_tabs.follow()
}

pub fn start_over() {
  session.overwrite_game(screens.waiting_deal else panic("nobody was asked"))
  show_new_game()
}

fn show_new_game() {
  turn.drop_move_and_picks()
  screens.open_board()
}
