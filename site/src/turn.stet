// The turn that's being taken: what has been picked so far, and what the page says about it.
import ./moves { Move, Slot }
import ./nest { numbers_on }
import ./session
import ./words

pub var picked_slot: Slot? = none
pub var picked_ids: List<Int> = []

// This is shown in place of the usual prompt, until the player does something else.
var notice: Text? = none

pub live hand = session.game.hand(session.game.to_move)
pub live picked_card = @picked_slot.map(slot => @hand[slot])
pub live picked_eggs = @picked_ids.flat_map(id => session.game.nest.group([id]))
pub live prompt = @notice else "Pick a card and eggs that multiply to make it."

pub fn begin() {
  @picked_slot = none
  @picked_ids = []
  @notice = none
}

pub fn pick_card(slot: Slot) {
  @picked_slot = if @picked_slot == slot { none } else { slot }
  @notice = none
}

pub fn pick_egg(id: Int) {
  if @picked_ids.has(id) { @picked_ids.retain(other => other != id) } else { @picked_ids.push(id) }
  @notice = none
}

pub fn capture() {
  slot = @picked_slot else return say("First pick a card from your hand.")
  if @picked_ids.is_empty() {
    return say("Now pick eggs that multiply to make {@hand[slot]}.")
  }

  move = Move.capture(slot, @picked_ids)
  if session.game.preview(move) is none {
    return say(words.wrong_product(numbers_on(@picked_eggs), @hand[slot]))
  }

  perform(move)
}

fn say(sentence: Str) { @notice = sentence }

fn perform(move: Move) {
  session.play(move)
  begin()
}
