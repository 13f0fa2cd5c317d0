// Dot's and Fennel's turns.
import ./screens
import ./session
import ./strategy { choose_move }
import ./turn
import ./words

// This draws nothing. It takes the page's turns, slowly enough for a child to follow.
pub view Opponent() {
  task take_turn {
    run while screens.is_on_board and session.is_pages_turn and turn.stage is not :showing(_)
    restart on session.game

    style = session.rival.style else return
    await sleep(1s)
    move = choose_move(turn.sight, style)
    turn.point_out(move)
    if move is :crack(id, factor) {
      helped = turn.sight.cards_helped_by(id, factor)
      turn.say(words.musing(session.rival.title, helped.size, turn.sight.unseen.size))
      await sleep(1500ms)
    }

    await sleep(1500ms)
    turn.perform(move)
  }
}
