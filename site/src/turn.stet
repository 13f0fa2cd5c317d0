// The turn that's being taken: what has been picked so far, what the page says about it, and the
// move that it ends in.
import ./charts
import ./double_press
import ./game { Deed }
import ./moves { Move, Slot, is_stuck }
import ./nest { Egg, numbers_on }
import ./noises { make_noise, wake_audio }
import ./numbers { Number, is_prime }
import ./session
import ./strategy { choose_move }
import ./words

pub type Stage = picking | splitting(Egg) | showing(Deed)

pub var stage = Stage.picking
pub var picked_slot: Slot? = none
pub var picked_ids: List<Int> = []
var has_had_hint = false

// Whether Capture has been refused since the picks last changed.
pub var is_refused = false

// When two people share the screen, the cards are covered at each turn, and by the menu.
var has_asked_for_cards = false
pub live is_covered = session.rival == :person and not @has_asked_for_cards

// This is shown in place of the usual prompt, until the player does something else.
var remark: Text? = none

pub live can_pick = (@stage is :picking | :splitting(_))
  and not @is_covered
  and not session.is_pages_turn
  and not session.game.is_over()

pub live can_pick_eggs = @can_pick and not @is_laying

live hand = session.game.hand(session.game.to_move)
pub live sight = session.game.sight(session.game.to_move)
pub live is_laying = is_stuck(@hand, session.game.nest.eggs)
pub live must_lay = @is_laying and not session.is_pages_turn
pub live picked_card = @picked_slot.map(slot => @hand[slot])
pub live picked_eggs = @picked_ids.flat_map(id => session.game.nest.group([id]))
pub live prompt = @remark else usual_prompt()

fn usual_prompt() -> Text {
  other = session.name_at(session.game.to_move.other())
  match @stage {
    :picking if @is_covered =>
      "{session.name_at(session.game.to_move)}'s turn. No peeking, {other}!"
    :picking if session.is_pages_turn => "{session.rival.title} is thinking…"
    :picking if @must_lay => "Nothing to capture or crack! Pick a card to lay as an egg."
    :picking => "Pick a card and eggs that multiply to make it, or crack an egg."
    :splitting(egg) => "How will you crack {egg.number}? Risk is the chance that it helps {other}."
    :showing(deed) => words.cheer(deed)
  }
}

// The game has changed under this turn, so a move that's playing out mustn't land.
pub fn drop_move_and_picks() {
  perform.stop()
  reset_turn()
}

fn reset_turn() {
  @picked_slot = none
  @picked_ids = []
  @is_refused = false
  @remark = none
  @has_had_hint = false
  @has_asked_for_cards = false
  @stage = :picking
}

pub fn show_cards() {
  if double_press.end_bench_press() == :ignored { return }
  @has_asked_for_cards = true

  // Two presses of Take back aren't a double one if this came between them.
  double_press.stop_take_back_wait()
}

pub fn cover_cards() {
  @has_asked_for_cards = false

  // A hint or a wrong try would give a card away.
  if @is_covered and not perform.running { reset_turn() }
}

pub fn go_to_picking() {
  @stage = :picking
  @remark = none
}

pub fn pick_card(slot: Slot) {
  if not @can_pick { return }
  @picked_slot = if @picked_slot == slot { none } else { slot }
  @is_refused = false
  go_to_picking()
}

pub fn pick_egg(id: Int) {
  if not @can_pick_eggs { return }
  if @picked_ids.has(id) { @picked_ids.retain(other => other != id) } else { @picked_ids.push(id) }
  @is_refused = false
  go_to_picking()
}

pub fn capture() {
  if not @can_pick { return }
  slot = @picked_slot else return say("First pick a card from your hand.")
  if @picked_ids.is_empty() {
    return say("Now pick eggs that multiply to make {@hand[slot]}.")
  }

  move = Move.capture(slot, @picked_ids)
  if session.game.preview(move) is none {
    @is_refused = true
    charts.count_wrong_try(@picked_eggs)
    return say(words.wrong_product(numbers_on(@picked_eggs), @hand[slot]))
  }

  perform(move)
}

pub fn start_crack() {
  double_press.start_bench_wait()
  if not @can_pick { return }
  [egg] = @picked_eggs else return say("Pick just one egg to crack.")
  if is_prime(egg.number) { return say(words.uncrackable(egg.number)) }
  @stage = :splitting(egg)
  @remark = none
}

pub fn crack_into(factor: Number) {
  :splitting(egg) = @stage else return
  if double_press.end_bench_press() == :accepted { perform(:crack(egg.id, factor)) }
}

pub fn back_out_of_crack() {
  if double_press.end_bench_press() == :accepted { go_to_picking() }
}

pub fn lay() {
  if not @can_pick { return }
  slot = @picked_slot else return say("First pick a card from your hand.")
  perform(:lay(slot))
}

pub fn say(sentence: Str) { @remark = sentence }

table time_to_show(deed: Deed) -> Duration {
  :captured(_, _) => 1400ms
  :cracked(_, _)  => 750ms
  :laid(_)        => 500ms
}

// The game changes only after the eggs have been seen to break.
pub action perform(move: Move) {
  skip if running

  deed = session.game.preview(move) else panic("only a legal move can be performed")
  @stage = :showing(deed)
  @remark = none
  if not session.is_pages_turn { wake_audio() }
  make_noise(deed)
  await sleep(time_to_show(deed))
  turn_id = session.turn_id
  has_landed = session.save_move(move)
  if has_landed and deed is :captured(_, eggs) { charts.count_capture(turn_id, eggs) }
  reset_turn()
}

// Picks a move's card and eggs, as a player would.
pub fn point_out(move: Move) {
  go_to_picking()
  @is_refused = false
  @picked_slot = match move {
    :capture(slot, _) | :lay(slot) => slot
    :crack(_, _) => none
  }

  @picked_ids = match move {
    :capture(_, ids) => ids
    :crack(id, _) => [id]
    :lay(_) => []
  }
}

// The first hint at a capture gives only the card, which leaves the child the multiplying to do.
pub fn hint() {
  if not @can_pick { return }
  charts.note_hint()
  move = choose_move(@sight, :sly)
  if move is :capture(slot, ids) and not @has_had_hint {
    point_out(:capture(slot, []))
    say(words.riddle(@hand[slot], ids.size))
  } else {
    point_out(move)
    say(words.suggestion(move, numbers_on(@picked_eggs)))
  }

  @has_had_hint = true
}
