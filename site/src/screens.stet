// Which screen this tab shows, and the ways from one to another.
import ./cast { Rival }
import ./double_press
import ./record { Record }
import ./session
import ./turn

// What the menu offers is settled as it opens, since the last move may still land behind it.
// The question is drawn over the menu, and holds the deal that's waiting for an answer.
type Screen = board | menu(can_carry_on: Bool) | question(dealt: Record)

var screen: Screen = if session.has_game { :board } else { :menu(false) }

// The chart covers the menu or the results, which go on following other tabs behind it.
// While it's open, this is the rival that Practise would deal against.
pub var chart_rival: Rival? = none
pub live is_chart_open = @chart_rival is not none

pub live is_in_menu = @screen != :board
pub live is_on_board = not @is_in_menu and not @is_chart_open
pub live waiting_deal: Record? = if @screen is :question(dealt) { dealt } else { none }
pub live is_asking_to_start_over = @waiting_deal is not none
pub live can_carry_on = @screen == :menu(true) or @is_asking_to_start_over

pub fn open_menu() {
  @screen = current_menu()
  turn.cover_cards()
}

// A menu that had nothing to carry on with may have now, if another tab has dealt.
pub fn update_menu() {
  if @screen == :menu(false) { @screen = current_menu() }
}

fn current_menu() -> Screen { :menu(not session.game.is_over()) }

pub fn open_chart(against: Rival) { @chart_rival = against }

pub fn close_chart() {
  if @is_in_menu or session.game.is_over() { @chart_rival = none } else { open_board() }
}

pub fn ask_to_start_over(dealt: Record) { @screen = :question(dealt) }

// Escape isn't a press on a button, so nothing has to wait after it.
pub fn escape_question() { show_board() }

// The bench may appear under the button that led here.
pub fn open_board() {
  double_press.start_bench_wait()
  show_board()
}

fn show_board() {
  @screen = :board
  @chart_rival = none
}
