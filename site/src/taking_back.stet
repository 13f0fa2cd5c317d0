// When Take back can be pressed, and what it does. Record.take_back says which moves go.
import ./double_press
import ./session
import ./turn

pub live can_take_back = session.is_under_way and turn.stage is not :showing(_)

pub fn press(click_count: Int) {
  if not @can_take_back { return }
  if double_press.press_take_back(click_count) == :ignored { return }
  session.save_take_back()
  turn.drop_move_and_picks()
}
