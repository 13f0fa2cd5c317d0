// The turn that's being taken: what has been picked so far, and what the page says about it.
import storage
import tab
import ./cast { Rival }
import ./charts
import ./double_press
import ./game { Deed }
import ./levels { Level }
import ./moves { Move, Slot, is_stuck }
import ./nest { Egg, numbers_on }
import ./noises { make_noise, wake_audio }
import ./numbers { Number, is_prime }
import ./session
import ./strategy { choose_move }
import ./words

pub type Stage = picking | splitting(Egg) | showing(Deed)

pub var stage = Stage.picking
pub var picked_slot: Slot? = none
pub var picked_ids: List<Int> = []
var has_had_hint = false

// Whether Capture has been refused since the picks last changed.
pub var is_refused = false

// When two people share the screen, the cards are covered at each turn, and by the menu.
var has_asked_for_cards = false
pub live is_covered = session.rival == :person and not @has_asked_for_cards

// This is shown in place of the usual prompt, until the player does something else.
var notice: Text? = none

pub live can_pick = (@stage is :picking | :splitting(_))
  and not @is_covered
  and not session.is_pages_turn
  and not session.game.is_over()

pub live can_pick_eggs = @can_pick and not @is_laying
pub live can_take_back = session.is_under_way and @stage is not :showing(_)

live hand = session.game.hand(session.game.to_move)
pub live sight = session.game.sight(session.game.to_move)
pub live is_laying = is_stuck(@hand, session.game.nest.eggs)
pub live must_lay = @is_laying and not session.is_pages_turn
pub live picked_card = @picked_slot.map(slot => @hand[slot])
pub live picked_eggs = @picked_ids.flat_map(id => session.game.nest.group([id]))
pub live prompt = @notice else usual_prompt()

fn usual_prompt() -> Text {
  other = session.name_at(session.game.to_move.other())
  match @stage {
    :picking if @is_covered =>
      "{session.name_at(session.game.to_move)}'s turn. No peeking, {other}!"
    :picking if session.is_pages_turn => "{session.rival.title} is thinking…"
    :picking if @must_lay => "Nothing to capture or crack! Pick a card to lay as an egg."
    :picking => "Pick a card and eggs that multiply to make it, or crack an egg."
    :splitting(egg) => "How will you crack {egg.number}? Risk is the chance that it helps {other}."
    :showing(deed) => words.cheer(deed)
  }
}

pub fn start_game(rival: Rival, level: Level) {
  if not session.deal(rival, level) { return follow_other_tabs() }
  abandon()
}

pub fn start_over() {
  session.start_over()
  abandon()
}

pub fn take_back(click_count: Int) {
  if not @can_take_back { return }
  if double_press.press_take_back(click_count) == :ignored { return }
  session.take_back()
  begin()
}

live other_tabs = storage.watch("game", on.outside_change: follow_other_tabs())

// A tab that the browser has frozen hears nothing, so it looks for itself when it's shown again.
task follow_when_shown {
  run while tab.visible

  follow_other_tabs()
}

fn follow_other_tabs() {
  if session.catch_up() { abandon() }
}

fn abandon() {
  perform.stop()
  begin()
}

fn begin() {
  @picked_slot = none
  @picked_ids = []
  @is_refused = false
  @notice = none
  @has_had_hint = false
  @has_asked_for_cards = false
  @stage = :picking
}

pub fn show_cards() {
  if double_press.end_bench_press() == :ignored { return }
  @has_asked_for_cards = true

  // Two presses of Take back aren't a double one if this came between them.
  double_press.stop_take_back_wait()
}

pub fn open_menu() {
  session.open_menu()
  @has_asked_for_cards = false

  // A hint or a wrong try would give a card away.
  if @is_covered and not perform.running { begin() }
}

pub fn go_to_picking() {
  @stage = :picking
  @notice = none
}

pub fn pick_card(slot: Slot) {
  if not @can_pick { return }
  @picked_slot = if @picked_slot == slot { none } else { slot }
  @is_refused = false
  go_to_picking()
}

pub fn pick_egg(id: Int) {
  if not @can_pick_eggs { return }
  if @picked_ids.has(id) { @picked_ids.retain(other => other != id) } else { @picked_ids.push(id) }
  @is_refused = false
  go_to_picking()
}

pub fn capture() {
  if not @can_pick { return }
  slot = @picked_slot else return say("First pick a card from your hand.")
  if @picked_ids.is_empty() {
    return say("Now pick eggs that multiply to make {@hand[slot]}.")
  }

  move = Move.capture(slot, @picked_ids)
  if session.game.preview(move) is none {
    @is_refused = true
    charts.count_try(session.turn_id, @picked_eggs, is_right: false, is_behind: session.is_behind())
    return say(words.wrong_product(numbers_on(@picked_eggs), @hand[slot]))
  }

  perform(move)
}

pub fn start_crack() {
  double_press.start_bench_wait()
  if not @can_pick { return }
  [egg] = @picked_eggs else return say("Pick just one egg to crack.")
  if is_prime(egg.number) { return say(words.uncrackable(egg.number)) }
  @stage = :splitting(egg)
  @notice = none
}

pub fn crack_into(factor: Number) {
  :splitting(egg) = @stage else return
  if double_press.end_bench_press() == :accepted { perform(:crack(egg.id, factor)) }
}

pub fn back_out_of_crack() {
  if double_press.end_bench_press() == :accepted { go_to_picking() }
}

pub fn lay() {
  if not @can_pick { return }
  slot = @picked_slot else return say("First pick a card from your hand.")
  perform(:lay(slot))
}

fn say(sentence: Str) { @notice = sentence }

table time_to_show(deed: Deed) -> Duration {
  :captured(_, _) => 1400ms
  :cracked(_, _)  => 750ms
  :laid(_)        => 500ms
}

// The game changes only after the eggs have been seen to break.
action perform(move: Move) {
  skip if running

  deed = session.game.preview(move) else panic("only a legal move can be performed")
  @stage = :showing(deed)
  @notice = none
  if not session.is_pages_turn { wake_audio() }
  make_noise(deed)
  await sleep(time_to_show(deed))
  turn_id = session.turn_id
  has_landed = session.play(move)
  if has_landed and deed is :captured(_, eggs) {
    charts.count_try(turn_id, eggs, is_right: true, is_behind: false)
  }

  begin()
}

// Picks a move's card and eggs, as a player would.
fn point_out(move: Move) {
  go_to_picking()
  @is_refused = false
  @picked_slot = match move {
    :capture(slot, _) | :lay(slot) => slot
    :crack(_, _) => none
  }

  @picked_ids = match move {
    :capture(_, ids) => ids
    :crack(id, _) => [id]
    :lay(_) => []
  }
}

// The first hint at a capture gives only the card, which leaves the child the multiplying to do.
pub fn hint() {
  if not @can_pick { return }
  charts.note_hint(session.turn_id, is_behind: session.is_behind())
  move = choose_move(@sight, :sly)
  if move is :capture(slot, ids) and not @has_had_hint {
    point_out(:capture(slot, []))
    say(words.riddle(@hand[slot], ids.size))
  } else {
    point_out(move)
    say(words.suggestion(move, numbers_on(@picked_eggs)))
  }

  @has_had_hint = true
}

// The page takes its turn slowly enough for a child to follow.
task take_pages_turn {
  run while session.is_on_board and session.is_pages_turn and @stage is not :showing(_)
  restart on session.game

  style = session.rival.style else return
  await sleep(1s)
  move = choose_move(@sight, style)
  point_out(move)
  if move is :crack(id, factor) {
    helped = @sight.cards_helped_by(id, factor)
    say(words.musing(session.rival.title, helped.size, @sight.unseen.size))
    await sleep(1500ms)
  }

  await sleep(1500ms)
  perform(move)
}
