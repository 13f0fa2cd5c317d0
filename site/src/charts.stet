// Bunny's chart and Bear's. Each is saved apart from the other and from the game, so that damage
// doesn't spread, and a try or a hint isn't news to another tab's board.
import json
import storage
import ./chart { Chart, Tab }
import ./facts { fact_on }
import ./game { Seat }
import ./nest { Egg }
import ./record { TurnId }
import ./session

live bunny = storage.slot("chart/bunny", Chart(), from_text: read_chart, shows_notice: false)
live bear = storage.slot("chart/bear", Chart(), from_text: read_chart, shows_notice: false)
pub live has_failed_to_save = @bunny.has_failed or @bear.has_failed

// A damaged chart is empty in every tab. Left to itself, an open slot would keep its own copy.
fn read_chart(text: Str) -> Chart? { some(json.try_decode<Chart>(text) else Chart()) }

pub fn chart_of(player: Seat) -> Chart {
  if player == :first { @bunny.value } else { @bear.value }
}

pub fn catch_up() {
  @bunny.read_again()
  @bear.read_again()
}

pub fn count_wrong_try(eggs: [Egg]) {
  count_try(session.turn_id, eggs, is_right: false, tab: this_tab())
}

// The capture has just landed, which it can only do in a tab that's up to date.
pub fn count_capture(made_in: TurnId, eggs: [Egg]) {
  count_try(made_in, eggs, is_right: true, tab: :up_to_date)
}

fn count_try(turn: TurnId, eggs: [Egg], is_right: Bool, tab: Tab) {
  player = turn.player() else return
  fact = fact_on(eggs) else return
  change(player, it => it.add_try(turn, fact, is_right, tab))
}

pub fn note_hint() {
  (turn, tab) = (session.turn_id, this_tab())
  player = turn.player() else return
  change(player, it => it.add_hint(turn, tab))
}

fn this_tab() -> Tab {
  if session.is_behind() { :behind } else { :up_to_date }
}

pub fn clear(player: Seat) { change(player, it => it.clear()) }

// This changes the newest saved chart, even if the tab hasn't heard of it.
fn change(player: Seat, make_change: pure fn(edit Chart)) {
  match player {
    :first => @bunny.change(make_change)
    :second => @bear.change(make_change)
  }
}
