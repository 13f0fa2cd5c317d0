// Keeps this tab's board and menu up with the game, when another tab changes it.
import storage
import tab
import ./screens
import ./session
import ./turn

live watcher = storage.watch("game", on.outside_change: follow())

// A tab that the browser has frozen hears nothing, so it looks for itself when it's shown again.
task follow_when_shown {
  run while tab.visible

  follow()
}

pub fn follow() {
  if not session.catch_up() { return }
  screens.update_menu()
  turn.drop_move_and_picks()
}
